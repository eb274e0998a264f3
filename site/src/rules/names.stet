// Who the card is from, and who it's for. Names are only printed, and the bars know nothing of
// them.
import unicode

// This is counted as a field counts, in UTF-16.
pub const longest_name = 24

pub type Name { letters: List<Char> }
  // It has nothing that XML forbids, so it can't break a poster.
  claim every letter in @letters { letter >= ' ' and letter is not '\u{fffe}' | '\u{ffff}' }
  claim is_tidy(@letters)

// The only blank is a single space between two words.
spec fn is_tidy(letters: [Char]) -> Bool {
  every i in 0..letters.size {
    if is_blank(letters[i]) {
      letters[i] == ' ' and 0 < i < letters.size - 1 and not is_blank(letters[i + 1])
    }
  }
}

spec fn without_blanks(letters: [Char]) -> [Char] { letters.filter(letter => not is_blank(letter)) }

table is_blank(letter: Char) -> Bool {
  '\u{0}'..=' ' or '\u{7f}'..='\u{a0}' or '\u{1680}' or '\u{2000}'..='\u{200a}' => true
  '\u{2028}' or '\u{2029}' or '\u{202f}' or '\u{205f}' or '\u{3000}' => true
  // These would change the direction of the words that come after the name.
  '\u{202a}'..='\u{202e}' or '\u{2066}'..='\u{2069}' => true
  // XML has no way to write these.
  '\u{fffe}' or '\u{ffff}' => true
  else                     => false
}

pub fn Name.new(typed: Str) -> Name {
  name = tidied(fitted(tidied(typed.chars.list()).text()))
  is_invisible = name.letters.all(letter => letter == ' ' or unicode.is_default_ignorable(letter))
  if is_invisible { Name { letters: [] } } else { name }
}

fn tidied(typed: [Char]) -> Name {
  claim without_blanks(result.letters) == without_blanks(typed)

  var letters = List<Char>(), is_new_word = false
  for at, letter in typed {
    invariant is_tidy(letters) and not (is_new_word and letters.is_empty())
    invariant without_blanks(letters) == without_blanks(typed[..at])

    if is_blank(letter) {
      is_new_word = not letters.is_empty()
    } else {
      if is_new_word { letters.push(' ') }
      letters.push(letter)
      is_new_word = false
    }
  }

  Name { letters }
}

// A character is what a reader sees as one, such as a flag. It's kept whole or left out whole.
fn fitted(text: Str) -> List<Char> {
  var kept = ""
  for character in unicode.graphemes(text) {
    if kept.utf16_size() + character.utf16_size() > longest_name { break }
    kept.add(character)
  }

  kept.chars.list()
}

pub fn Name.is_empty(self) -> Bool { @letters.is_empty() }

pub fn Name.text(self) -> Text { @letters.map(letter => "{letter}").join("") }

pub data Names { sender: Name = Name(""), recipient: Name = Name("") }

pub fn Names.exchanged(self) -> Names { Names { sender: @recipient, recipient: @sender } }

pub fn Names.dedication(self) -> Text {
  match (@recipient.is_empty(), @sender.is_empty()) {
    (false, false) => "For {@recipient.text()}, from {@sender.text()}"
    (false, true) => "For {@recipient.text()}"
    (true, false) => "From {@sender.text()}"
    (true, true) => "For you"
  }
}
