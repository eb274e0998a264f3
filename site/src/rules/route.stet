// Where each letter stands. Letters never shrink or stretch, so a message that's longer than its
// ocean has to take a longer way: first an arch, and then rows that are joined by switchbacks.
import ./chart { Chart, landing, span }
import ./geometry { Point, direction, point }
import ./message { Message, without_spaces }
import ./rows { Row, balanced_rows }

const row_spacing = 210.0
const row_bow_degrees = 13.0
const steepest_climb = 0.2
const switchback_room = 45.0

// A letter leans by only this much of the route's slope, so even a steep arch is easy to read.
const lean = 0.5

pub data Place {
  letter: Char,
  foot: Point,
  degrees: F64,
  detour: List<Point> = [],  // The corners that the linking bar goes round on its way here.
  has_hyphen: Bool = false,  // Its word goes on in the next row.
}

pub data Route {
  places: List<Place>,  // There's one for each letter, and none for a space.
  reaches_land: Bool,
}

// The places have each of these letters once, in order.
spec fn spells(places: [Place], letters: [Char]) -> Bool {
  places.map(place => place.letter) == without_spaces(letters)
}

// Each of the first `count` letters has a hyphen exactly when it ends a row, and it and its
// neighbour in the message are both A to Z.
pub spec fn shows_splits(places: [Place], letters: [Char], count: Int) -> Bool {
  every i in 0..count {
    at = places_before(letters, i)
    is_in_word = letters[i] is 'A'..='Z' and i + 1 < letters.size and letters[i + 1] is 'A'..='Z'
    if letters[i] != ' ' {
      at < places.size and places[at].has_hyphen == (is_in_word and ends_row(places, at))
    }
  }
}

spec fn places_before(letters: [Char], i: Int) -> Int { without_spaces(letters[..i]).size }

spec fn ends_row(places: [Place], at: Int) -> Bool {
  at + 1 == places.size or not places[at + 1].detour.is_empty()
}

pub fn Route.new(chart: Chart, message: Message) -> Route {
  claim result.reaches_land == (message.letters.size * 400 >= chart.crossing.km)
  claim spells(result.places, message.letters)
  claim shows_splits(result.places, message.letters, message.letters.size)

  letters = message.letters
  needed = chart.crossing.letters_needed()
  if letters.size <= needed {
    straight = Arc { start: point(0, 0), heading: 0, turn: 0 }
    return Route { places: straight.places(letters, 0), reaches_land: letters.size == needed }
  }

  fits_an_arch = letters.size <= needed + (needed - 1) / 5
  places = if fits_an_arch { arch(chart, letters) } else { stack(chart, letters) }
  Route { places, reaches_land: true }
}

// However long the message is, its last letter stands on this same spot, at the water's edge.
fn last_foot(chart: Chart) -> Point { landing(chart.crossing) - point(span / 2.0, 0) }

// The first and the last letters stay put, and those between them bow out.
fn arch(chart: Chart, letters: [Char]) -> List<Place> {
  start = point(span / 2.0, 0)
  length = F64(letters.size - 1) * span
  heading = half_angle((last_foot(chart).x - start.x) / length) * chart.open_side()
  Arc { start, heading, turn: -2.0 * heading / length }.places(letters, -span / 2.0)
}

// Each row reads from left to right, below the one before. The first starts at the left edge of the
// ocean, and the last ends at the landing.
fn stack(chart: Chart, letters: [Char]) -> List<Place> {
  claim spells(result, letters) and shows_splits(result, letters, letters.size)

  width = chart.crossing.letters_needed() - 1
  rows = balanced_rows(letters, width)
  lowest = lowest_row(chart, F64(width) * span, F64(rows.size - 1) * row_spacing)

  var places = List<Place>(), last_end = 0.0
  for i, row in rows {
    invariant spells(places, letters[..start_of(rows, i, letters)])
    invariant shows_splits(places, letters, start_of(rows, i, letters))

    arc = lowest.raised(F64(rows.size - 1 - i) * row_spacing)
    start = F64(width - (row.end - row.start)) * span * F64(i) / F64(rows.size - 1)
    var in_row = arc.places(letters[row.start..row.end], start)
    in_row[0].detour = if i == 0 { lead_in(arc) } else { switchback(arc, last_end, start) }
    in_row[in_row.size - 1].has_hyphen = is_mid_word(letters, row.end)
    proof row_shows_split(places, in_row, letters, row)
    places.append(in_row)
    last_end = start + F64(row.end - row.start) * span
  }

  places
}

spec fn start_of(rows: [Row], i: Int, letters: [Char]) -> Int {
  if i < rows.size { rows[i].start } else { letters.size }
}

fn is_mid_word(letters: [Char], end: Size) -> Bool {
  end < letters.size and letters[end - 1] is 'A'..='Z' and letters[end] is 'A'..='Z'
}

// The rows climb a little toward the landing, which brings the first one down toward the departure.
fn lowest_row(chart: Chart, length: F64, stack_height: F64) -> Arc {
  slope = -min(stack_height / length, steepest_climb).asin().to_degrees()
  bow = row_bow_degrees * chart.open_side()
  arc = Arc { start: point(0, 0), heading: slope + bow, turn: -2.0 * bow / length }
  Arc { ..arc, start: last_foot(chart) - arc.at(length - span / 2.0) }
}

fn lead_in(row: Arc) -> List<Point> { [point(20, row.start.y), row.start] }

// The way from `end` on the row above to `start` on this one, through the gap between them.
fn switchback(row: Arc, end: F64, start: F64) -> List<Point> {
  (above, between) = (row.raised(row_spacing), row.raised(row_spacing * 0.73))
  (right, left) = (end + switchback_room, start - switchback_room)
  way_back = List.filled_by(9, eighths => between.at(right + (left - right) * F64(eighths) / 8.0))
  [above.at(right)] + way_back + [row.at(left)]
}

// A line that sets off on a heading, and turns by `turn` degrees for each unit of its length.
type Arc { start: Point, heading: F64, turn: F64 }

fn Arc.at(self, along: F64) -> Point {
  half = @turn * along / 2.0
  @start + direction(@heading + half) * along * chord_ratio(half)
}

fn Arc.raised(self, height: F64) -> Arc { Arc { ..self, start: @start - point(0, height) } }

fn Arc.places(self, letters: [Char], start: F64) -> List<Place> {
  claim spells(result, letters)
  claim every place in result { place.detour.is_empty() and not place.has_hyphen }

  var places = List<Place>()
  for i, letter in letters {
    if letter == ' ' { continue }
    along = start + (F64(i) + 0.5) * span
    places.push(Place { letter, foot: @at(along), degrees: (@heading + @turn * along) * lean })
  }

  places
}

// How long an arc's chord is beside the arc itself, if it turns through twice this angle.
fn chord_ratio(degrees: F64) -> F64 {
  if degrees == 0.0 { 1.0 } else { direction(degrees).y / degrees.to_radians() }
}

// The inverse of chord_ratio, which has no formula and is found by halving.
fn half_angle(ratio: F64) -> F64 {
  var low = 0.0, high = 180.0
  for _ in 0..40 {
    middle = (low + high) / 2.0
    if chord_ratio(middle) > ratio { low = middle } else { high = middle }
  }

  low
}

// A new row begins with a detour, so the hyphen on the row above is still at a row's end.
proof fn row_shows_split(above: [Place], in_row: [Place], letters: [Char], row: Row) {
  require row.start < row.end <= letters.size, shows_splits(above, letters, row.start)
  require above.size == places_before(letters, row.start)
  require in_row.size >= 1, above.size + in_row.size == places_before(letters, row.end)
  require every i in 0..in_row.size {
    in_row[i].detour.is_empty() == (i > 0)
      and in_row[i].has_hyphen == (i == in_row.size - 1 and is_mid_word(letters, row.end))
  }

  claim shows_splits(above + in_row, letters, row.end)

  places_go_in_order(letters, row.end)
}

// Each letter that isn't a space takes the next place.
proof fn places_go_in_order(letters: [Char], end: Int) {
  require 0 <= end <= letters.size

  claim every i in 0..end {
    places_before(letters, i + 1)
      == places_before(letters, i) + (if letters[i] == ' ' { 0 } else { 1 })
  }

  claim every j in 0..=end {
    every i in 0..=j { places_before(letters, i) <= places_before(letters, j) }
  }

  if end > 0 { places_go_in_order(letters, end - 1) }
}
