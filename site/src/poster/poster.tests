import ../art/sprite { coordinates }
import ../rules/course { across_atlantic }
import ../rules/crossing { atlantic }

// Every value that an attribute has in this markup.
fn attributes(text: Str, name: Str) -> List<Str> {
  text.split_text(" {name}=\"").list()[1..].map(rest => rest.cut('"').0)
}

// The first animation in each sprite of this name, as times and values.
fn tracks(text: Str, name: Str, length: Int) -> List<List<(Int, Str)>> {
  text.split_text("data-name=\"{name}\"").list()[1..].map(rest => {
    animation = (rest.cut_text("<animate").1 else "").cut('>').0
    values = attributes(animation, "values").flat_map(all => all.split(';').list())
    times = attributes(animation, "keyTimes").flat_map(all => all.split(';').list())
    List.filled_by(values.size, i => {
      part = times[i].to_float() else panic("a key time is a number")
      ((part * F64(length)).round().to_int_clamped(), values[i])
    })
  })
}

test "a hand stays on each rung in turn, for the whole of its swing" {
  for typed in ["hi", "I am bringing the good biscuits"] {
    course = across_atlantic(typed)
    end = reel.running_time(course)
    text = markup(atlantic(), Message(typed))
    hands = tracks(text, "hand", end)
    for i, rung in course.holds {
      from = if i == 0 { 0 } else { 1000 + i * 250 }
      to = if i == course.holds.size - 1 { end } else { 1250 + i * 250 }
      (track, spot) = (hands[i % 2], coordinates(rung))
      at = track.find_last_where(((time, _)) => time <= from) else panic("a track starts at 0")
      expect track[at].1 == spot and track[at + 1].1 == spot and track[at + 1].0 >= to
    }
  }
}

test "each stroke is coloured as she crosses it, and everything loops together" {
  text = markup(atlantic(), Message("hi"))
  strokes = tracks(text, "paint", 12_000)
  expect strokes.size == 6
  expect strokes[0] == [(0, "1.01"), (2250, "1.01"), (2500, "0.505"), (2750, "0"), (12_000, "0")]
  expect Set.of(attributes(text, "dur")) == Set.of(["6000ms", "12000ms"])
  expect attributes(text, "repeatCount") == attributes(text, "dur").map(_ => "indefinite")
}

test "the poster says whether the message was long enough" {
  short = markup(atlantic(), Message("hi"))
  expect short.contains(">15 letters required. 2 supplied. Remain calm.<")
  expect short.contains(">13 MORE LETTERS<") and short.contains("life vest")

  enough = markup(atlantic(), Message("tea & biscuits, yes?"))
  expect enough.contains("<title>In the Event of Ocean: TEA &amp; BISCUITS, YES?</title>")
  expect enough.contains(">15 letters required. 20 supplied. You are expected.<")
  expect enough.contains("your coat") and not enough.contains("life vest")
}
