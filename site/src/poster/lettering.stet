// Fits words to the poster. It can't ask the browser how wide they are, or the file would depend on
// who saved it. So this works out a width, and the poster holds the words to that in any font.
import unicode
import ../art/sprite { Label }
import ../rules/geometry { Area, point }

// The widths of Helvetica Bold, as a part of its size.
const widths: List<(Text, F64)> = [
  (` ',./I\ijl|`, 0.28),
  ("!()-:;[]`ft", 0.33),
  (`*r{}"`, 0.4),
  ("#$0123456789J_aceksvxyz", 0.56),
  ("+<=>^~?FLTZbdghnopqu", 0.61),
  ("EPSVXY", 0.67),
  ("&ABCDHKNRU", 0.72),
  ("GOQwM", 0.79),
  ("%mW@", 0.93),
]

// How wide these words are at a size of 1. Beyond the Latin alphabet, that's a guess.
pub fn width_of(words: Str) -> F64 {
  var width = 0.0
  for character in unicode.graphemes(unicode.nfd(words)) {
    base = character.chars.list()[0]
    width += widths.first_where(((letters, _)) => letters.contains("{base}"))?.1
      else guessed_width(character)
  }

  width
}

fn guessed_width(character: Str) -> F64 {
  if character.chars.all(unicode.is_default_ignorable) { return 0.0 }
  if character.chars.any(letter => unicode.char_width(letter) == 2) { return 1.1 }
  F64(max(character.chars.list().count(letter => unicode.char_width(letter) == 1), 1)) * 0.6
}

// One line in the middle of this room, as large as will fit.
pub fn centred_in(room: Area, words: Str) -> Label {
  // Accents can be piled on a letter, above it or below.
  pile = unicode.graphemes(words).list().map(accents_on).max() else 0
  height = 1.7 + 0.6 * F64(max(pile - 2, 0))
  size = (min(room.width / width_of(words), room.height / height) * 10.0).floor() / 10.0
  Label {
    text: words,
    at: room.at(0.5, 0.5) + point(0, 0.35 * size),
    size,
    width: width_of(words) * size,
  }
}

fn accents_on(character: Str) -> Int {
  character.chars.list().count(letter => unicode.mark_category(letter) is not none)
}
