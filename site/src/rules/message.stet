// Turns what was typed into the letters that will be built.
import unicode
import ./alphabet { has_tubing }

// That's nearly twice what the widest ocean needs. Any more, and the letters would be too small.
pub const longest = 80

pub type Message { pub readonly letters: List<Char> }
  claim @letters.size <= longest
  // A space is always between two letters, so nobody can cross an ocean on the space bar.
  claim is_well_spaced(@letters)

spec fn is_well_spaced(letters: [Char]) -> Bool {
  every i in 0..letters.size {
    if letters[i] == ' ' { 0 < i < letters.size - 1 and letters[i + 1] != ' ' }
  }
}

pub data Reading {
  message: Message,
  left_out: List<Char>,  // Each character that there's no tubing for, once.
  is_cut_short: Bool,
}

pub fn read_typing(typed: Str) -> Reading {
  var letters = List<Char>(), left_out = List<Char>(), is_new_word = false
  for letter in plain_capitals(typed).chars {
    invariant is_well_spaced(letters) and not (is_new_word and letters.is_empty())

    if letter == ' ' {
      is_new_word = not letters.is_empty()
    } else if not has_tubing(letter) {
      if not left_out.has(letter) { left_out.push(letter) }
    } else if letters.size + (if is_new_word { 2 } else { 1 }) > longest {
      return Reading { message: Message { letters }, left_out, is_cut_short: true }
    } else {
      if is_new_word { letters.push(' ') }
      letters.push(letter)
      is_new_word = false
    }
  }

  Reading { message: Message { letters }, left_out, is_cut_short: false }
}

pub fn Message.new(typed: Str) -> Message { read_typing(typed).message }

pub fn Message.text(self) -> Text { @letters.map(letter => "{letter}").join("") }

fn plain_capitals(typed: Str) -> Text {
  var plain = ""
  for letter in unicode.upper(unicode.nfkd(typed)).chars {
    is_accent = unicode.mark_category(letter) is not none
    if is_accent or unicode.is_default_ignorable(letter) { continue }
    if stand_in(letter) is some(other) { plain.add(other) } else { plain.push_char(letter) }
  }

  plain
}

table stand_in(letter: Char) -> Str? {
  '\t' or '\n' or '\r' => " "
  '‘' or '’'           => "'"
  '“' or '”'           => "\""
  '–' or '—'           => "-"
  '❤' or '♡'           => "♥"
  'Æ'                  => "AE"
  'Œ'                  => "OE"
  'Þ'                  => "TH"
  'Ð' or 'Đ'           => "D"
  'Ł'                  => "L"
  'Ø'                  => "O"
  else                 => none
}
