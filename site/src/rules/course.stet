// The monkey bars: every tube and rung along a route, and the order in which she takes the rungs.
import ./alphabet
import ./chart { Chart, landing }
import ./crossing { Crossing }
import ./geometry { Line, Point, distance, point, rotated, rounding }
import ./message { Message, longest, without_spaces }
import ./route { Place, Route, shows_splits }

// No swing is longer than this.
pub const reach = 50.0

// There's a gate on each shore, whose top rung she can hold with her feet on the ground.
pub const gate_height = 156.0
const gate_setback = 105.0
pub const departure_gate = point(-gate_setback, 0)

pub fn arrival_gate(crossing: Crossing) -> Point { landing(crossing) + point(gate_setback, 0) }

pub data Rung { at: Point, across: Point }

// One length of tubing, which is a stroke of a letter or a link.
pub data Bar {
  line: Line,
  stops: List<F64>,  // How far along it each rung that she takes is.
  first_hold: Int,   // Which of the course's holds the first stop is.
}

// A letter, with the link that leads to it.
pub data Leg { place: Place, link: Bar, strokes: List<Bar>, last_hold: Int }

pub type Course {
  pub readonly legs: List<Leg>,
  pub readonly gangway: Bar?,       // The link from the last letter to the arrival gate.
  pub readonly holds: List<Point>,  // Each rung that she takes, in order.
}
  claim @holds.size >= 1 and @legs.size <= longest
  // Each letter has holds of its own, which begin where those of the one before end. So she can't
  // get to the last hold without going by every letter in turn.
  claim are_in_turn(@legs, @holds.size)

spec fn are_in_turn(legs: [Leg], holds: Int) -> Bool {
  every i in 0..legs.size {
    legs[i].link.first_hold == hold_after(legs, i)
      and 0 <= legs[i].link.first_hold < legs[i].last_hold < holds
  }
}

// The hold that she's on once she has crossed this many letters.
pub spec fn hold_after(legs: [Leg], count: Int) -> Int {
  if count == 0 { 0 } else { legs[count - 1].last_hold }
}

pub fn Course.new(chart: Chart, message: Message) -> Course {
  claim result.reaches_land() == (message.letters.size * 400 >= chart.crossing.km)
  claim result.legs.map(leg => leg.place.letter) == without_spaces(message.letters)
  claim shows_splits(result.legs.map(leg => leg.place), message.letters, message.letters.size)

  // The holds begin at one gate, and end at the other or else with the last letter.
  spec last = result.holds.size - 1
  claim identical(result.holds[0], top_of(departure_gate))
  claim if result.reaches_land() {
    identical(result.holds[last], top_of(arrival_gate(chart.crossing)))
  } else {
    last == hold_after(result.legs, result.legs.size)
  }

  route = Route(chart, message)
  var walk = Walk { holds: [top_of(departure_gate)] }, legs = List<Leg>(), gangway: Bar? = none
  for place in route.places { legs.push(walk.climb(place)) }
  if route.reaches_land { gangway = walk.link([top_of(arrival_gate(chart.crossing))]) }
  Course { legs, gangway, holds: walk.holds }
}

pub fn Course.reaches_land(self) -> Bool { @gangway is not none }

// The index of each leg that has a hold within this range.
pub fn Course.legs_near(self, spot: Point, range: F64) -> List<Int> {
  var near = List<Int>()
  for i, leg in @legs {
    if @holds[leg.link.first_hold..=leg.last_hold].any(hold => distance(hold, spot) <= range) {
      near.push(i)
    }
  }

  near
}

pub fn top_of(gate: Point) -> Point { gate - point(0, gate_height) }

// The holds so far, while a course is being built.
type Walk { holds: List<Point> } where holds.size >= 1

fn Walk.here(self) -> Point { @holds[@holds.size - 1] }

// She gets on and off a letter near its foot, so that the links can't be taken for strokes.
fn Walk.climb(edit self, place: Place) -> Leg {
  claim identical(result.place, place)
    and result.strokes.size == alphabet.strokes(place.letter).size
  claim result.link.first_hold == (old @holds).size - 1
  claim result.link.first_hold < result.last_hold and result.last_hold == @holds.size - 1
  claim identical(@holds[0], (old @holds)[0])

  lines = alphabet.strokes(place.letter)
    .map(line => Line { points: line.points.map(spot => placed(spot, place)) })
  spots = lines.flat_map(rungs).map(rung => rung.at)
  link = @link(place.detour + [nearest(spots, placed(point(-50, 80), place))])

  var strokes = List<Bar>()
  for line in lines {
    @clamber(spots, line.at(0))
    strokes.push(@follow(line))
  }

  @clamber(spots, nearest(spots, placed(point(50, 80), place)))
  Leg { place, link, strokes, last_hold: @holds.size - 1 }
}

fn placed(spot: Point, place: Place) -> Point { place.foot + rotated(spot, place.degrees) }

fn nearest(spots: [Point], target: Point) -> Point {
  spots.min_by(spot => distance(spot, target)) else panic("every letter has rungs")
}

fn Walk.link(edit self, corners: [Point]) -> Bar {
  require not corners.is_empty()

  claim @has_gone_on(old self, result, corners[corners.size - 1])

  @follow(Line.rounded([@here()] + corners, 45))
}

fn Walk.follow(edit self, line: Line) -> Bar {
  claim @has_gone_on(old self, result, line.points[line.points.size - 1])

  bar = Bar { line, stops: stops(line), first_hold: @holds.size - 1 }
  for stop in bar.stops[1..bar.stops.size - 1] { @holds.push(line.at(stop)) }

  // Measuring along to the last stop could miss the line's end by a rounding error.
  @holds.push(line.points[line.points.size - 1])
  bar
}

// The bar has taken her from where she was to this point, by at least one swing.
spec fn Walk.has_gone_on(self, before: Walk, bar: Bar, end: Point) -> Bool {
  bar.first_hold == before.holds.size - 1
    and @holds.size > before.holds.size
    and identical(@holds[0], before.holds[0])
    and identical(@holds[@holds.size - 1], end)
}

// Goes to the goal by these rungs, in as few swings as there can be.
fn Walk.clamber(edit self, spots: [Point], goal: Point) {
  // Each ring has the rungs that are one more swing from the goal, out to the one that she's on.
  var rings: List<List<Point>> = [[goal]], unseen = spots.filter(spot => spot != goal)
  while distance(nearest(rings[rings.size - 1], @here()), @here()) > rounding {
    ring = unseen.filter(
      spot => distance(nearest(rings[rings.size - 1], spot), spot) <= reach - rounding
    )
    unseen.retain(spot => not ring.has(spot))
    rings.push(ring)
  }

  for ring in reverse rings[..rings.size - 1] { @holds.push(nearest(ring, @here())) }
}

// She stops at each corner, and evenly between them.
fn stops(line: Line) -> List<F64> {
  corners = line.corners()
  var found: List<F64> = [0.0]
  for i in 1..corners.size {
    length = corners[i] - corners[i - 1]
    swings = (length / (reach - 0.5)).ceil().to_int_clamped()
    for swing in 1..=swings {
      found.push(corners[i - 1] + length * F64(swing) / F64(swings))
    }
  }

  found
}

// There's a rung at each stop, and a spare one in the middle of a long swing.
pub fn rungs(line: Line) -> List<Rung> {
  var found = List<Rung>(), last = 0.0
  for stop in stops(line) {
    if stop - last > 37.0 { found.push(rung_at(line, (last + stop) / 2.0)) }
    found.push(rung_at(line, stop))
    last = stop
  }

  found
}

fn rung_at(line: Line, along: F64) -> Rung {
  heading = (line.at(along + 1.0) - line.at(along - 1.0)).normalize_or_zero()
  Rung { at: line.at(along), across: heading.perpendicular() }
}
