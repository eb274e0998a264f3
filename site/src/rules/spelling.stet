// Spells what was typed in the letters that there's tubing for.
import unicode
import ./alphabet { has_tubing }

pub type Spelling {
  pub readonly letters: List<Char> = [],   // There's a space after each word.
  pub readonly left_out: List<Text> = [],  // What can't be built, once each, as it was typed.
}
  claim every letter in @letters { letter == ' ' or has_tubing(letter) }

// A character is what a reader sees as one, such as a flag. It's built whole or left out whole.
pub fn spell(typed: Str) -> Spelling {
  var spelling = Spelling {}
  for word in unicode.words(typed) {
    var is_after_gap = false
    for character in unicode.graphemes(word) {
      if letters_for(character) is some(letters) {
        if letters.is_empty() { continue }

        // Without this, 5€50 would be built as 550.
        if is_after_gap and would_join(spelling.letters, letters) { spelling.letters.push(' ') }
        spelling.letters.extend(letters)
        is_after_gap = false
      } else {
        if not spelling.left_out.has(character) { spelling.left_out.push(character) }
        if not is_stray_accent(character) { is_after_gap = true }
      }
    }

    spelling.letters.push(' ')
  }

  spelling
}

fn would_join(before: [Char], after: [Char]) -> Bool {
  [before.last(), after.first()].all(letter => letter is some('A'..='Z' | '0'..='9'))
}

// An invisible character can come between an accent and its letter.
fn is_stray_accent(character: Str) -> Bool { plain_capitals(character).is_empty() }

// Returns none if no tubing says the same.
fn letters_for(character: Str) -> List<Char>? {
  if character.chars.all(unicode.is_default_ignorable) { return [] }

  // On many keyboards, this accent is the handiest thing that looks like an apostrophe.
  if character == "´" { return ['\''] }

  // Without this, 10² would be built as 102, and 20º much like 200.
  letters = plain_capitals(character).chars.list()
  is_false_digit = letters.any(unicode.is_digit) and not character.chars.any(unicode.is_digit)
  if is_false_digit or character == "º" { return none }

  if letters.is_empty() or not letters.all(has_tubing) { none } else { letters }
}

fn plain_capitals(typed: Str) -> Text {
  var plain = ""
  for letter in unicode.upper(unicode.nfkd(typed)).chars {
    is_accent = unicode.mark_category(letter) is not none
    if is_accent or unicode.is_default_ignorable(letter) { continue }
    if stand_in(letter) is some(other) { plain.add(other) } else { plain.push_char(letter) }
  }

  plain
}

table stand_in(letter: Char) -> Str? {
  '‘' or '’' or 'ʼ' => "'"
  '“' or '”'        => "\""
  '–' or '—'        => "-"
  '❤' or '♡'        => "♥"
  'Æ'               => "AE"
  'Œ'               => "OE"
  'Þ'               => "TH"
  'Ð' or 'Đ'        => "D"
  'Ł'               => "L"
  'Ø'               => "O"
  else              => none
}
