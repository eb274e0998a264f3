// Turns what was typed into the letters that will be built.
import ./alphabet { has_tubing }
import ./spelling { Spelling, spell }

// That's nearly twice what the widest ocean needs. Any more, and the letters would be too small.
pub const longest = 80

// What the reader of a cut message is told.
pub const cut_notice = "The rest did not travel."

// A message knows whether it was cut, so whatever prints its letters can say so.
pub type Message { pub readonly letters: List<Char>, pub readonly is_cut_short: Bool }
  claim @letters.size <= longest
  claim every letter in @letters { letter == ' ' or has_tubing(letter) }
  // A space is always between two letters, so nobody can cross an ocean on the space bar.
  claim is_well_spaced(@letters)

spec fn is_well_spaced(letters: [Char]) -> Bool {
  every i in 0..letters.size {
    if letters[i] == ' ' { 0 < i < letters.size - 1 and letters[i + 1] != ' ' }
  }
}

pub spec fn without_spaces(letters: [Char]) -> [Char] { letters.filter(letter => letter != ' ') }

pub data Reading { message: Message, left_out: List<Text> }

pub fn read_typing(typed: Str) -> Reading { within_allowance(spell(typed)) }

fn within_allowance(spelling: Spelling) -> Reading {
  // No letter is added or moved. One is lost only from the end of a full message, and with notice.
  spec asked = without_spaces(spelling.letters)
  spec built = without_spaces(result.message.letters)
  claim built.size <= asked.size and built == asked[..built.size]
  claim result.message.is_cut_short == (built.size < asked.size)
  claim if result.message.is_cut_short { result.message.letters.size >= 79 }
  claim result.left_out == spelling.left_out

  left_out = spelling.left_out
  var letters = List<Char>(), is_new_word = false
  for at, letter in spelling.letters {
    invariant without_spaces(letters) == without_spaces(spelling.letters[..at])
    invariant is_well_spaced(letters) and not (is_new_word and letters.is_empty())

    if letter == ' ' {
      is_new_word = not letters.is_empty()
    } else if letters.size + (if is_new_word { 2 } else { 1 }) > longest {
      return Reading { message: Message { letters, is_cut_short: true }, left_out }
    } else {
      if is_new_word { letters.push(' ') }
      letters.push(letter)
      is_new_word = false
    }
  }

  Reading { message: Message { letters, is_cut_short: false }, left_out }
}

pub fn Message.new(typed: Str) -> Message { read_typing(typed).message }

pub fn Message.text(self) -> Text { @letters.map(letter => "{letter}").join("") }
