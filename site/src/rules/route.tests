import random
import ./alphabet { every_letter, letter_box }
import ./crossing { Crossing, atlantic, every_crossing }
import ./geometry { distance, rotated }

// A message of any length up to the limit, with words of any length up to 20.
pub fn sample_message(seed: u32) -> Message {
  var dice = random.new(seed), text = ""
  (letters, size, longest_word) = (every_letter.chars.list(), dice.below(90), dice.below(20) + 1)
  while text.size < size {
    for _ in 0..=dice.below(longest_word) { text.push_char(letters[dice.below(letters.size)]) }
    text.push(' ')
  }

  Message(text)
}

pub fn sample_chart(seed: u32) -> Chart { Chart(every_crossing()[seed % 42]) }

// Whether all of `other` is beyond one side of this letter's box, with room for the tubes' width.
fn is_clear_of(place: Place, other: Place) -> Bool {
  corners = [
    letter_box.at(0, 0), letter_box.at(1, 0), letter_box.at(0, 1), letter_box.at(1, 1),
  ].map(corner => rotated(other.foot + rotated(corner, other.degrees) - place.foot, -place.degrees))
  corners.all(c => c.x > 44.0)
    or corners.all(c => c.x < -44.0)
    or corners.all(c => c.y > 30.0)
    or corners.all(c => c.y < -120.0)
}

fn expect_readable(chart: Chart, message: Message) {
  route = Route(chart, message)
  expect route.places.map(place => place.letter) == message.letters.filter(letter => letter != ' ')
  for i, place in route.places {
    expect place.degrees.abs() < 30.0
    expect route.places[..i].all(other => is_clear_of(place, other))
    if i > 0 and place.detour.is_empty() {
      // It's to the right of the letter before, by one span or by two with a space.
      before = route.places[i - 1].foot
      apart = distance(before, place.foot)
      expect place.foot.x > before.x
      expect apart.is_near(100, 0.5) or apart.is_near(200, 2)
    }
  }

  last = route.places.last() else return
  expect distance(last.foot, landing(chart.crossing)).is_near(50, 0.5) == route.reaches_land
  if route.reaches_land {
    edge = [0.1, 0.5, 0.9].map(down => last.foot + rotated(letter_box.at(1, down), last.degrees))
    expect edge.any(spot => chart.continent_at(spot) == chart.crossing.to)
  }
}

test "a short message runs straight, and a space takes as much ocean as a letter" {
  route = Route(Chart(atlantic()), Message("hi u"))
  expect route.places.map(place => place.foot) == [point(50, 0), point(150, 0), point(350, 0)]
  expect not route.reaches_land
}

test "a few extra letters bow the route, away from Newfoundland" {
  route = Route(Chart(atlantic()), Message("x".repeat(17)))
  expect route.places[8].foot.x.is_near(750, 0.01) and route.places[8].foot.y > 300.0
  expect route.places.all(place => place.detour.is_empty())
}

test "extra words go in rows, from top to bottom" {
  route = Route(Chart(atlantic()), Message("aaaaaaaaaaaaaa bbbbbbbbbbbbbb cccccccccccccc"))
  [a, b, c] = route.places.filter(place => not place.detour.is_empty()) else panic("three rows")
  expect (a.letter, b.letter, c.letter) == ('A', 'B', 'C')
  expect a.foot.y < b.foot.y < c.foot.y
}

test "every length of message is readable on every crossing" {
  set_time_limit(120s)
  for crossing in every_crossing() {
    chart = Chart(crossing)
    for size in 0..=80 { expect_readable(chart, Message("W".repeat(size))) }
  }
}

test "any words are readable on any crossing" (seed: u32) {
  expect_readable(sample_chart(seed), sample_message(seed))
}

// The rows from Europe to Africa, without their spaces, and with "~" for a red hyphen.
fn rows_to_africa(typed: Str) -> Text {
  var text = ""
  for i, place in Route(Chart(Crossing(:europe, :africa)), Message(typed)).places {
    if i > 0 and not place.detour.is_empty() { text.add(" / ") }
    text.push_char(place.letter)
    if place.has_hyphen { text.add("~") }
  }

  text
}

test rows_to_africa {
  "hi grandmother"   => "HI / GRANDM~ / OTHER"
  "hi grandmothe"    => "HIGRANDMOTHE"  // These 13 letters make an arch.
  "hey grandmothe"   => "HEY / GRANDMOTHE"
  "hi grandmöther"   => "HI / GRANDM~ / OTHER"
  "hi great-uncle"   => "HI / GREAT- / UNCLE"
  "hi mother-to-b"   => "HI / MOTHER / -TO-B"
  "call 01234567890" => "CALL / 012345 / 67890"
  "on flight12345"   => "ON / FLIGHT / 12345"
  "on 123456north"   => "ON / 123456 / NORTH"
}

expect rows_to_africa("a".repeat(80)) == "AAAAAAAAAA~ / ".repeat(7) + "AAAAAAAAAA"
