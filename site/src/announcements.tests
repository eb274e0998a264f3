import ./rules/continents { Ocean }
import ./rules/crossing { every_crossing, on_globe }

fn dangling(crossing: Crossing, written: Size) -> Text {
  progress(crossing, crossing.letters_missing(written), :dangling, Name(""))
}

test "HI from Norway leaves her above the Arctic, though she's bound for Samoa" {
  expect dangling(Crossing(:europe, :oceania), 2)
    == "She is dangling above the Arctic Ocean. This is normal. Type 35 more letters to reach Apia."
}

// The longitude and latitude at the end of this many letters, found by sailing 10 km at a time.
fn position_after(crossing: Crossing, written: Size) -> (F64, F64) {
  var here = on_globe(crossing.departure)
  for _ in 0..written * 40 {
    heading = here.cross(on_globe(crossing.arrival)).cross(here).normalize_or_zero()
    here = (here + heading * (10.0 / 6371.0)).normalize_or_zero()
  }

  (here.y.atan2(here.x).to_degrees(), here.z.asin().to_degrees())
}

// Atlases differ about where the Southern Ocean begins, and some have none, so it overlaps the
// rest.
fn is_in(ocean: Ocean, east: F64, north: F64) -> Bool {
  match ocean {
    :arctic => north > 62.0
    :atlantic => -80.0 < east < 20.0 and north < 67.0
    :indian => 20.0 < east < 147.0 and north < 30.0
    :pacific => (east > 120.0 or east < -70.0) and north < 66.0
    :southern => north < -34.0
  }
}

test "wherever she's left dangling, it's above the ocean that's named" {
  var misplaced = List<Text>()
  for crossing in every_crossing() {
    for written in 1..crossing.letters_needed() {
      (east, north) = position_after(crossing, written)
      [named] = Ocean.all.filter(ocean => dangling(crossing, written).contains(ocean.title))
        else panic("one ocean is named")
      if not is_in(named, east, north) {
        misplaced.push("{crossing.from.name} to {crossing.to.name}: {written}")
      }
    }
  }

  expect misplaced == []
}
