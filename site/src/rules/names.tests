pub fn named(sender: Str, recipient: Str) -> Names {
  Names { sender: Name(sender), recipient: Name(recipient) }
}

test "the dedication names whoever there is to name" {
  expect named("Ana", "Grandma").dedication() == "For Grandma, from Ana"
  expect named("", "Grandma").dedication() == "For Grandma"
  expect named("Ana", "").dedication() == "From Ana"
  expect named("", "").dedication() == "For you"
  expect named("A\u{0}\nB", "   ").dedication() == "From A B"
  expect named("  Zoë   O'Neil ", `<b>&"李"</b>`).dedication()
    == `For <b>&"李"</b>, from Zoë O'Neil`
}

test "a name keeps its case, its accents and its joiners" {
  for name in ["zoe\u{308}", "علی\u{200c}رضا", "👩‍👩‍👧", "दादी", "½ ß"] {
    expect Name(name).text() == name
  }
}

test "a name with nothing to see is no name" { expect Name("\u{200b} \u{feff}\u{3164}").is_empty() }

test "the blanks are Unicode's spaces and controls, and what would upset the poster" {
  set_time_limit(120s)
  others =
    "\u{202a}\u{202b}\u{202c}\u{202d}\u{202e}\u{2066}\u{2067}\u{2068}\u{2069}\u{fffe}\u{ffff}"
  for code in 0..=0x10ffff {
    letter = Char.of(code) else continue
    is_listed = unicode.category(letter).label is "Cc" | "Zs" | "Zl" | "Zp"
    expect is_blank(letter) == (is_listed or others.contains("{letter}"))
  }
}

test "a long name is cut to 24, between two characters" {
  expect Name("W".repeat(30)).text() == "W".repeat(24)
  expect Name("李".repeat(30)).text() == "李".repeat(24)
  expect Name("🐋".repeat(30)).text() == "🐋".repeat(12)
  expect Name(" ".repeat(30) + "Ana").text() == "Ana"
  for last in ["🐋", "e\u{301}", "🇳🇴", "👩‍👩‍👧", " W"] {
    expect Name("W".repeat(23) + last).text() == "W".repeat(23)
  }
}

test "a name fits its box, and is the same when it has been through a link" (picks: List<u8>) {
  pieces = ["a", "W", " ", "\n", "\u{a0}", "\u{301}", "🐋", "🇳", "\u{200d}", "\u{600}", "李"]
  name = Name(picks.map(pick => pieces[pick % pieces.size]).join(""))
  expect name.text().utf16_size() <= 24 and Name(name.text()) == name
}
