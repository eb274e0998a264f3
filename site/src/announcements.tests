import test_tabs { css, open_tab, wait }
import ./browsing { announced }
import ./rules/continents { Ocean }
import ./rules/crossing { every_crossing, on_globe }

fn dangling(crossing: Crossing, written: Size) -> Text {
  progress(crossing, crossing.letters_missing(written), :dangling, Name(""))
}

test "HI from Norway leaves her above the Arctic, though she's bound for Samoa" {
  expect dangling(Crossing(:europe, :oceania), 2)
    == "She is dangling above the Arctic Ocean. This is normal. Type 35 more letters to reach Apia."
}

// The longitude and latitude at the end of this many letters, found by sailing 10 km at a time.
fn position_after(crossing: Crossing, written: Size) -> (F64, F64) {
  var here = on_globe(crossing.departure)
  for _ in 0..written * 40 {
    heading = here.cross(on_globe(crossing.arrival)).cross(here).normalize_or_zero()
    here = (here + heading * (10.0 / 6371.0)).normalize_or_zero()
  }

  (here.y.atan2(here.x).to_degrees(), here.z.asin().to_degrees())
}

// Atlases differ about where the Southern Ocean begins, and some have none, so it overlaps the
// rest.
fn is_in(ocean: Ocean, east: F64, north: F64) -> Bool {
  match ocean {
    :arctic => north > 62.0
    :atlantic => -80.0 < east < 20.0 and north < 67.0
    :indian => 20.0 < east < 147.0 and north < 30.0
    :pacific => (east > 120.0 or east < -70.0) and north < 66.0
    :southern => north < -34.0
  }
}

test "wherever she's left dangling, it's above the ocean that's named" {
  var misplaced = List<Text>()
  for crossing in every_crossing() {
    for written in 1..crossing.letters_needed() {
      (east, north) = position_after(crossing, written)
      [named] = Ocean.all.filter(ocean => dangling(crossing, written).contains(ocean.title))
        else panic("one ocean is named")
      if not is_in(named, east, north) {
        misplaced.push("{crossing.from.name} to {crossing.to.name}: {written}")
      }
    }
  }

  expect misplaced == []
}

test "each stage of the journey is announced" with test_tabs {
  set_time_limit(120s)
  tab = open_tab("/")
  tab.set_frame_rate(4)
  tab.type("Your message", " ".repeat(20))
  expect announced(tab) == ["Kitty Hawk to Lisbon is 15 letters. Please begin typing."]
  tab.type("Your message", "see you in jun")
  expect announced(tab) == ["Type 1 more letter to reach Lisbon."]
  wait(45s)
  expect announced(tab)
    == ["She is dangling above the Atlantic. This is normal. Type 1 more letter to reach Lisbon."]
  tab.press("e")
  expect announced(tab) == ["Your message reaches Lisbon. She is on her way."]
  expect tab.count(css("#ocean [data-name=missing]")) == 0
  wait(10s)
  expect announced(tab) == ["She has arrived in Lisbon. Someone is there to take her coat."]

  // A space at the end changes nothing, so it doesn't send her back out to sea.
  tab.press("space")
  expect announced(tab) == ["She has arrived in Lisbon. Someone is there to take her coat."]
}

test "a closing space counts only once a letter follows it" with test_tabs {
  tab = open_tab("/?message=SEE YOU SOON!")
  tab.press("space")
  expect announced(tab) == ["Type 2 more letters to reach Lisbon."]
  tab.press("x")
  expect announced(tab) == ["Your message reaches Lisbon. She is on her way."]
}

test "the card says what it has had to leave out" with test_tabs {
  tab = open_tab("/")
  tab.type("Your message", "")
  tab.paste("Your message", "🐋 " + "a".repeat(81))
  expect announced(tab)[1..] == [
    "We regret that no tubing is carried for: 🐋",
    "Your allowance is 80 letters. The rest will not travel.",
  ]
  expect tab.count(css("#ocean [data-name=letter]")) == 80
}

test "what's left out is named as it was typed, and the rest says the same" with test_tabs {
  tab = open_tab("/?message=")
  tab.paste("Your message", "안녕 it´s ½ way")
  expect announced(tab)[1..] == ["We regret that no tubing is carried for: 안 녕 ½"]
  expect tab.name_of(css("#ocean")) == "Monkey bars that read: IT'S WAY"
}

test "a caret between two digits is built as a space, and is apologised for" with test_tabs {
  tab = open_tab("/?message=")
  tab.type("Your message", "5^2 is 25")
  expect tab.name_of(css("#ocean")) == "Monkey bars that read: 5 2 IS 25"
  expect announced(tab)
    == ["Type 6 more letters to reach Lisbon.", "We regret that no tubing is carried for: ^"]
}
