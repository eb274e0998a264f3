pub fn atlantic() -> Crossing { Crossing(:north_america, :europe) }

pub fn every_crossing() -> List<Crossing> {
  Continent.all.flat_map(
    from => Continent.all.filter(to => to != from).map(to => Crossing(from, to))
  )
}

// These distances were worked out separately, by the haversine formula.
test "distant people need longer messages" {
  expect atlantic().km == 5732 and atlantic().letters_needed() == 15
  pacific = Crossing(:asia, :south_america)
  expect pacific.km == 17039 and pacific.letters_needed() == 43
}

test "every pair of continents can be crossed, and the way back is the same water" {
  expect every_crossing().size == 42
  for out in every_crossing() {
    back = Crossing(out.to, out.from)
    expect (back.departure, back.arrival, back.km) == (out.arrival, out.departure, out.km)
    expect 11 <= out.letters_needed() <= 43
  }
}

test "choosing the other end's continent turns the crossing round" {
  expect atlantic().leaving(:europe) == Crossing(:europe, :north_america)
  expect atlantic().bound_for(:north_america) == Crossing(:europe, :north_america)
  expect atlantic().leaving(:asia) == Crossing(:asia, :europe)
  expect atlantic().bound_for(:asia) == Crossing(:north_america, :asia)
}
