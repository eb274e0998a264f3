import ./alphabet { every_letter }
import ./message { read_typing }

fn built_and_named(typed: Str) -> (Text, Text) {
  reading = read_typing(typed)
  (reading.message.text(), reading.left_out.join(" "))
}

test built_and_named {
  "it´s"                            => ("IT'S", "")
  "½"                               => ("", "½")
  "1½ hours"                        => ("1 HOURS", "½")
  "10²"                             => ("10", "²")
  "20º or 68℉"                      => ("20 OR 68", "º ℉")
  "안녕"                            => ("", "안 녕")
  "да, да"                          => (",", "д а")
  "が"                              => ("", "が")
  "a ≠ b"                           => ("A B", "≠")
  "na¨ive"                          => ("NA IVE", "¨")
  "hi 🇳🇿 👩‍👩‍👧 👋🏽"                     => ("HI", "🇳🇿 👩‍👩‍👧 👋🏽")
  "a \u{301}b"                      => ("A B", "\u{301}")
  "cafe\u{301}\u{a0}au\u{2028}lait" => ("CAFE AU LAIT", "")
  "soft\u{ad}ly"                    => ("SOFTLY", "")
  "cafe\u{ad}\u{301}s"              => ("CAFES", "\u{301}")
  "ﬁne Ｈ𝐢 ２"                      => ("FINE HI 2", "")
  "æœþðđłø “–—” ‘♡"                 => (`AEOETHDDLO "--" '♥`, "")
}

test "what's left out between two letters or digits is one space, and elsewhere nothing" {
  (typed, built, named) = each(
    ("see you😘in june", "SEE YOU IN JUNE", "😘"),
    ("it is 5€50", "IT IS 5 50", "€"),
    ("2×3", "2 3", "×"),
    ("café😘😘Søren", "CAFE SOREN", "😘"),
    ("hi😘!", "HI!", "😘"),
    ("😘hi 😘 mum😘", "HI MUM", "😘"),
    ("$20", "20", "$"),
    ("I❤️U", "I♥U", ""),
  )
  expect built_and_named(typed) == (built, named)
}

test "every character is built, or is named as it was typed, unless it's blank" {
  set_time_limit(120s)
  for code in 0..=0x10ffff {
    character = Char.of(code) else continue
    spelling = spell("{character}")
    letters = spelling.letters.filter(letter => letter != ' ')
    if unicode.trim("{character}").is_empty() or unicode.is_default_ignorable(character) {
      expect letters.is_empty() and spelling.left_out.is_empty()
    } else if letters.is_empty() {
      expect spelling.left_out == ["{character}"]
    } else {
      // It doesn't split a word, or make up a number.
      expect spelling.left_out.is_empty() and spelling.letters == letters + [' ']
      expect letters.filter_map(unicode.digit_value) == [character].filter_map(unicode.digit_value)
    }
  }
}

expect built_and_named(every_letter.lower_ascii()) == (every_letter, "")

test "no character vanishes from between two digits, unless it's an accent or is invisible" {
  set_time_limit(120s)
  for code in 0..=0x10ffff {
    character = Char.of(code) else continue
    is_joined = spell("1{character}2").letters == ['1', '2', ' ']
    if is_joined {
      // Two Japanese accents have half-width forms, which Unicode files as letters.
      is_accent =
        unicode.nfkd("{character}").chars.all(part => unicode.mark_category(part) is not none)
      expect is_accent or unicode.is_default_ignorable(character)
    }
  }
}

// A key that's left out has nothing built, not even "".
table Key   | typed: Str | built: Str? {
  letter    | "a"        | "A"
  digit     | "7"        | "7"
  space     | " "        | " "
  accented  | "e\u{301}" | "E"
  double    | "ß"        | "SS"
  acute     | "´"        | "'"
  stop      | "."        | "."
  heart     | "❤️"       | "♥"
  mixed     | "ŉ"        | "'N"
  invisible | "\u{ad}"   | ""
  half      | "½"        | none
  syllable  | "안"       | none
  flag      | "🇳🇿"       | none
}

type Keys = List<Key> where it.size <= 40

fn letters_of(keys: [Key]) -> List<Char> { keys.filter_map(key => key.built).join("").chars.list() }

fn stands_inside_word(keys: [Key], at: Int) -> Bool {
  neighbours = [letters_of(keys[..at]).last(), letters_of(keys[at..]).first()]
  neighbours.all(letter => letter is some('A'..='Z' | '0'..='9'))
}

test "each character is built as it is alone, and what's left out never joins a word" (keys: Keys) {
  pieces = List.filled_by(
    keys.size,
    at => keys[at].built else (if stands_inside_word(keys, at) { " " } else { "" }),
  )
  named = Set.of(keys.filter(key => key.built is none))
  expect built_and_named(keys.map(key => key.typed).join(""))
    == (pieces.join("").words().list().join(" "), named.map(key => key.typed).join(" "))
}
