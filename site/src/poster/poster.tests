import html
import ../art/sprite { coordinates }
import ../rules/alphabet { every_letter }
import ../rules/course { across_atlantic }
import ../rules/crossing { atlantic, every_crossing }
import ../rules/names { named }

// Every value that an attribute has in this markup.
fn attributes(text: Str, name: Str) -> List<Str> {
  text.split_text(" {name}=\"").list()[1..].map(rest => rest.cut('"').0)
}

// The first animation in each sprite of this name, as times and values.
fn tracks(text: Str, name: Str, length: Int) -> List<List<(Int, Str)>> {
  text.split_text("data-name=\"{name}\"").list()[1..].map(rest => {
    animation = (rest.cut_text("<animate").1 else "").cut('>').0
    values = attributes(animation, "values").flat_map(all => all.split(';').list())
    times = attributes(animation, "keyTimes").flat_map(all => all.split(';').list())
    List.filled_by(values.size, i => {
      part = times[i].to_float() else panic("a key time is a number")
      ((part * F64(length)).round().to_int_clamped(), values[i])
    })
  })
}

test "a hand stays on each rung in turn, for the whole of its swing" {
  // These times are in half milliseconds.
  (pace, swing) = each((Pace.usual, 500), (Pace.hurried, 125))
  for typed in ["hi", "I am bringing the good biscuits"] {
    course = across_atlantic(typed)
    end = Int(Schedule { course, pace }.running_time()) / 500
    text = markup(atlantic(), Message(typed), Names {}, pace: pace)
    hands = tracks(text, "hand", end)
    for i, rung in course.holds {
      from = if i == 0 { 0 } else { 2000 + i * swing }
      to = if i == course.holds.size - 1 { end } else { 2000 + (i + 1) * swing }
      (track, spot) = (hands[i % 2], coordinates(rung))
      at = track.find_last_where(((time, _)) => time <= from) else panic("a track starts at 0")
      expect track[at].1 == spot and track[at + 1].1 == spot and track[at + 1].0 >= to
    }
  }
}

test "each stroke is coloured as she crosses it, and everything loops together" {
  text = markup(atlantic(), Message("hi"), Names {})
  strokes = tracks(text, "paint", 12_000)
  expect strokes.size == 6
  expect strokes[0] == [(0, "1.01"), (2250, "1.01"), (2500, "0.505"), (2750, "0"), (12_000, "0")]
  expect Set.of(attributes(text, "dur")) == Set.of(["6000ms", "12000ms"])
  expect attributes(text, "repeatCount") == attributes(text, "dur").map(_ => "indefinite")
}

test "the poster says whether the message was long enough" {
  short = markup(atlantic(), Message("hi"), Names {})
  expect short.contains(">15 letters required. 2 supplied. Remain calm.<")
  expect short.contains(">13 MORE LETTERS<") and short.contains("life vest")

  enough = markup(atlantic(), Message("tea & biscuits, yes?"), Names {})
  expect enough.contains("<title>In the Event of Ocean: TEA &amp; BISCUITS, YES?</title>")
  expect enough.contains(">15 letters required. 20 supplied. You are expected.<")
  expect enough.contains("your coat") and not enough.contains("life vest")
}

// All that a poster may hold. None of it can run a script or load a file.
table allowed_attributes(name: Str) -> Str? {
  "svg"              => "xmlns viewbox x y width height style font-family font-weight stroke-linecap stroke-linejoin"
  "title"            => ""
  "g"                => "id data-name opacity transform"
  "path"             => "d fill stroke stroke-width pathlength stroke-dasharray stroke-dashoffset"
  "text"             => "x y font-size fill text-anchor textlength lengthadjust"
  "use"              => "href"
  "animate"          => "attributename values keytimes dur repeatcount"
  "animatetransform" => "attributename type values keytimes dur repeatcount"
  else               => none
}

fn expect_plain_picture(text: Str) {
  var open = List<Text>()
  for token in html.tokens(text) {
    match token {
      :start(tag) => {
        expect_harmless(tag)
        if tag.name.starts_with("animate") { expect_playable(tag) }
        open.push(tag.name)
      }
      :end(name) => expect open.pop() == name
      :text(words) => expect words.is_blank() or open.last() == "text" or open.last() == "title"
      :comment(_) => panic("a poster has no comments, declarations or instructions")
    }
  }

  expect text.starts_with("<svg ") and open.is_empty()
}

fn expect_harmless(tag: html.Tag) {
  allowed = allowed_attributes(tag.name) else panic("a poster has only the listed elements")
  for (name, value) in tag.attributes {
    expect allowed.words().list().has(name)
    expect not value.contains("url(") and not value.contains("NaN")
    if name == "href" { expect value == "#bars" }
    if name == "attributename" {
      expect value is "transform" | "opacity" | "d" | "stroke" | "stroke-dashoffset"
    }
  }
}

// A browser silently drops an animation whose times don't fit its values.
fn expect_playable(tag: html.Tag) {
  times = (tag.get("keytimes") else "").split(';').list().filter_map(time => time.to_float())
  expect times.size == (tag.get("values") else "").split(';').list().size
  expect times.first() == 0.0 and times.last() == 1.0
  for i in 1..times.size { expect times[i - 1] < times[i] }
}

test "every crossing's poster is a plain picture, with no script" {
  set_time_limit(120s)
  names = named(`</text><script>a()`, `"/><image href="//a"/>`)
  for crossing in every_crossing() {
    expect_plain_picture(markup(crossing, Message(`"><script>&lt;alert('x')`), names))
  }
}

test "so is one with every letter in it" {
  set_time_limit(120s)
  expect_plain_picture(markup(atlantic(), Message(every_letter), Names {}))
}

fn count_of(text: Str, name: Str) -> Int {
  attributes(text, "data-name").count(each => each == name)
}

test "HI GRANDMOTHER's poster has a hyphen, which counts as no letter" {
  text = markup(Crossing(:europe, :africa), Message("hi grandmother"), Names {})
  expect count_of(text, "hyphen") == 1
  expect text.contains(">11 letters required. 14 supplied. You are expected.<")
}

test "the poster of 80 As has a hyphen after each of the first seven rows" {
  set_time_limit(120s)
  expect count_of(markup(Crossing(:europe, :africa), Message("a".repeat(80)), Names {}), "hyphen")
    == 7
}

test "the poster of MISS U MUM. has eight posts with ripples, and then one with a footing" {
  text = markup(Crossing(:africa, :europe), Message("miss u mum."), Names {})
  posts = text.cut_text(`data-name="link"`).0.split_text(`data-name="post"`).list()[1..]
  feet = posts.map(post => (attributes(post, "stroke").has("#ffffff"), count_of(post, "footing")))
  expect feet == List.filled(8, (true, 0)) + [(false, 1)]
}

test "the poster prints the dedication as plain text" {
  text = markup(atlantic(), Message("hi"), named("  Zoë   O'Neil ", `<b>&"李"</b>`))
  expect text.contains(">For &lt;b&gt;&amp;&quot;李&quot;&lt;/b&gt;, from Zoë O'Neil</text>")
  expect markup(atlantic(), Message("hi"), Names {}).contains(">For you</text>")
}

// The poster's lines, but for the dedication's.
fn all_but_dedication(names: Names) -> List<Text> {
  markup(atlantic(), Message("hi"), names)
    .lines()
    .filter(row => not row.starts_with(`<g data-name="dedication"`))
    .map(row => "{row}")
}

test "names change nothing else on the poster" {
  expect all_but_dedication(named("W".repeat(24), "]]><!--\n\u{ffff}"))
    == all_but_dedication(Names {})
}

test "whatever the names, the dedication is one whole text, within its room" (
  sender: Text,
  recipient: Text,
) {
  names = named(sender, recipient)
  [words] = dedication(names).labels else panic("it's one line")
  expect words.text == names.dedication() and words.size > 0.0
  expect words.width is some(width) and 0.0 < width <= 1100.01
  expect_plain_picture(element("svg", [("x", "0")], content: svg.still([dedication(names)])))
}

test "a pile of accents makes the dedication smaller, though Vietnamese doesn't" {
  sizes = ["Viet", "Vie\u{323}\u{302}t", "a{"\u{301}".repeat(23)}"].map(
    name => dedication(named("", name)).labels[0].size
  )
  expect sizes[1] == sizes[0] and sizes[2] * (1.0 + 23.0 * 0.25) <= dedication_room.height / 2.0
}

// The poster of this card at each pace.
fn ordinary_and_hurried(crossing: Crossing, typed: Str) -> (Text, Text) {
  (message, names) = (Message(typed), named("Ana", "Grandma"))
  (markup(crossing, message, names), markup(crossing, message, names, pace: :hurried))
}

fn without_animation(text: Str) -> Text {
  pieces = text.split_text("<animate").list()
  rests = pieces[1..].map(piece => {
    closing = piece.cut_text("</animate").1 else panic("an animation is closed")
    closing.cut('>').1 else panic("a tag ends")
  })

  pieces[0] + rests.join("")
}

test "without animation, a hurried poster is the ordinary one, however she ends" {
  set_time_limit(120s)
  typed =
    each("", "i", "hi", "see you in jun", "see you in june", "I am bringing the good biscuits")
  (ordinary, hurried) = ordinary_and_hurried(atlantic(), typed)
  expect_plain_picture(hurried)
  expect without_animation(hurried) == without_animation(ordinary)
  expect without_animation(hurried).contains(`data-name="hand"`)
}

test "the whale and insets 2 and 3 are just as they are in the ordinary poster" {
  (ordinary, hurried) = ordinary_and_hurried(atlantic(), each("hi", "see you in june"))
  chart = hurried.cut_text(`<g id="bars">`).0
  insets = hurried.cut_text("</use>").1 else panic("it has a close-up")
  expect chart.contains(`data-name="whale"`) and count_of(insets, "sky") == 2
  expect ordinary.starts_with(chart) and ordinary.ends_with(insets)
}

test "hurried, each stroke is coloured in a quarter of the time" {
  text = markup(atlantic(), Message("hi"), Names {}, pace: :hurried)

  // These times are in tenths of a millisecond.
  strokes = tracks(text, "paint", 120_000)
  expect strokes.size == 6
  expect strokes[0]
    == [(0, "1.01"), (13_125, "1.01"), (13_750, "0.505"), (14_375, "0"), (120_000, "0")]
  expect strokes[5].first_where(((_, offset)) => offset == "0") == (25_000, "0")
}

test "the hurried poster of 80 As loops in 84 s, ends all coloured, and has seven hyphens" {
  set_time_limit(120s)
  text = markup(Crossing(:europe, :africa), Message("a".repeat(80)), Names {}, pace: :hurried)
  expect Set.of(attributes(text, "dur")) == Set.of(["6000ms", "84000ms"])
  expect count_of(text, "letter") == 80 and count_of(text, "hyphen") == 7

  // An A has two strokes.
  strokes = tracks(text, "paint", 84_000)
  expect strokes.size == 160
  for stroke in strokes {
    expect stroke[0] == (0, "1.01") and stroke.last() == (84_000, "0")
  }
}
