import ./crossing { atlantic, every_crossing }

test "a letter spans 400 km of every chart" {
  for crossing in every_crossing() {
    from = Projection(crossing).flatten(on_globe(crossing.departure))
    to = Projection(crossing).flatten(on_globe(crossing.arrival))
    expect from.y.abs() < 0.01 and to.y.abs() < 0.01
    expect ((to.x - from.x) / span * 400.0).is_near(F64(crossing.km), 1.0)
  }
}

test "the last letter that's needed is the first to touch land, and it's the right land" {
  for crossing in every_crossing() {
    chart = Chart(crossing)
    name = "{crossing.from.name} to {crossing.to.name}"
    for count in 1..crossing.letters_needed() {
      expect (name, count, chart.continent_at(point(F64(count) * span, 0))) == (name, count, none)
    }

    expect (name, chart.continent_at(landing(crossing))) == (name, some(crossing.to))
  }
}

test "the chart is turned, and never mirrored" {
  eastward = Chart(atlantic())
  expect eastward.north.abs() < 10.0
  expect eastward.continent_at(point(1700, 300)) == :africa

  westward = Chart(Crossing(:europe, :north_america))
  expect westward.north.abs() > 170.0
  expect westward.continent_at(point(-200, -300)) == :africa

  expect Chart(Crossing(:europe, :antarctica)).north.is_near(-90, 10)
}

fn straddles(one: Point, other: Point, from: Point, to: Point) -> Bool {
  (to - from).cross(one - from) * (to - from).cross(other - from) < 0.0
}

// The very back of the globe is stretched round the edge, but the widest frame stops short of it.
fn could_be_seen(spot: Point, crossing: Crossing) -> Bool {
  distance(spot, landing(crossing) / 2.0) < 4500.0
}

test "no lens or quay ties a coast in a knot" {
  var knots = List<Text>()
  for crossing in every_crossing() {
    for land in Chart(crossing).lands {
      ring = land.coast + [land.coast[0]]
      for i in 1..ring.size {
        for j in 1..i {
          (a, b, c, d) = (ring[i - 1], ring[i], ring[j - 1], ring[j])
          if straddles(a, b, c, d) and straddles(c, d, a, b) and could_be_seen(a, crossing) {
            knots.push("{crossing.from.name} to {crossing.to.name}: {a.x.round()}, {a.y.round()}")
          }
        }
      }
    }
  }

  expect knots == []
}
