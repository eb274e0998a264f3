// How each letter is bent from tubing.
import ./geometry { Line, Point, bend, point }

pub const letter_width = 60.0
pub const letter_height = 96.0

// A pattern lists a letter's strokes in the order that she colours them, with "|" between them.
// Each is a list of points, measured from the letter's top left. The tubing bends round a point
// that's marked "~", without touching it.
table pattern(letter: Char) -> Str? {
  'A'  => "0,96 0,32 ~0,0 30,0 ~60,0 60,32 60,96 | 0,56 60,56"
  'B'  => "0,96 0,0 30,0 ~54,0 54,23 ~54,46 30,46 0,46 | 30,46 ~60,46 60,71 ~60,96 32,96 0,96"
  'C'  => "60,16 ~52,0 32,0 ~0,0 0,34 0,62 ~0,96 32,96 ~52,96 60,80"
  'D'  => "0,96 0,0 20,0 ~60,0 60,42 60,54 ~60,96 20,96 0,96"
  'E'  => "0,48 44,48 | 58,0 0,0 0,96 58,96"
  'F'  => "2,96 2,0 60,0 | 2,48 46,48"
  'G'  => "58,14 ~50,0 32,0 ~0,0 0,34 0,62 ~0,96 31,96 ~60,96 60,68 60,54 34,54"
  'H'  => "0,96 0,0 | 0,48 60,48 | 60,0 60,96"
  'I'  => "30,96 30,0 | 10,0 50,0 | 10,96 50,96"
  'J'  => "0,68 ~0,96 27,96 ~54,96 54,66 54,0 24,0"
  'K'  => "0,96 0,0 | 56,0 2,56 | 22,40 60,96"
  'L'  => "2,0 2,96 58,96"
  'M'  => "-2,96 -2,0 30,56 62,0 62,96"
  'N'  => "0,96 0,0 60,96 60,0"
  'O'  => "30,96 ~-1,96 -1,62 -1,34 ~-1,0 30,0 ~61,0 61,34 61,62 ~61,96 30,96"
  'P'  => "0,96 0,0 32,0 ~60,0 60,27 ~60,54 32,54 0,54"
  'Q'  => "30,96 ~-1,96 -1,62 -1,34 ~-1,0 30,0 ~61,0 61,34 61,62 ~61,96 30,96 | 34,68 63,102"
  'R'  => "0,96 0,0 32,0 ~58,0 58,26 ~58,52 32,52 0,52 | 30,54 60,96"
  'S'  => "0,80 ~8,96 31,96 ~60,96 60,72 ~60,53 30,47 ~2,41 2,23 ~2,0 30,0 ~50,0 57,14"
  'T'  => "30,96 30,0 | -1,0 61,0"
  'U'  => "0,0 0,64 ~0,96 30,96 ~60,96 60,64 60,0"
  'V'  => "0,2 30,95 60,2"
  'W'  => "-4,0 10,96 30,36 50,96 64,0"
  'X'  => "0,96 60,0 | 0,0 60,96"
  'Y'  => "30,96 30,50 | 0,0 30,50 60,0"
  'Z'  => "2,0 60,0 0,96 60,96"
  '0'  => "30,96 ~6,96 6,48 ~6,0 30,0 ~54,0 54,48 ~54,96 30,96"
  '1'  => "38,96 38,0 10,24"
  '2'  => "2,24 ~4,0 30,0 ~57,0 57,25 ~57,42 38,59 2,96 58,96"
  '3'  => "2,14 ~10,0 29,0 ~55,0 55,23 ~55,46 26,46 ~58,46 58,71 ~58,96 29,96 ~8,96 0,80"
  '4'  => "46,96 46,0 -2,68 62,68"
  '5'  => "0,82 ~8,96 28,96 ~58,96 58,68 ~58,40 28,40 4,40 8,0 54,0"
  '6'  => "48,0 ~1,0 1,54 1,68 ~1,96 30,96 ~59,96 59,68 ~59,41 32,41 ~10,41 2,58"
  '7'  => "20,96 58,0 0,0"
  '8'  => "30,96 ~1,96 1,71 ~1,46 30,46 ~55,46 55,23 ~55,0 30,0 ~5,0 5,23 ~5,46 30,46 ~59,46 59,71 ~59,96 30,96"
  '9'  => "12,96 ~59,96 59,42 59,28 ~59,0 30,0 ~1,0 1,28 ~1,55 28,55 ~50,55 58,38"
  '.'  => "28,94 32,94"
  ','  => "22,106 34,84"
  '!'  => "28,94 32,94 | 30,58 30,0"
  '?'  => "28,94 32,94 | 30,62 ~30,52 42,46 ~57,38 57,23 ~57,0 30,0 ~6,0 3,22"
  ':'  => "28,88 32,88 | 28,42 32,42"
  ';'  => "22,106 32,84 | 30,42 34,42"
  '\'' => "26,28 34,0"
  '"'  => "14,28 16,0 | 46,0 44,28"
  '-'  => "8,52 52,52"
  '+'  => "30,80 30,24 | 2,52 58,52"
  '/'  => "8,96 52,0"
  '('  => "44,100 ~18,80 18,48 ~18,16 44,-4"
  ')'  => "16,100 ~42,80 42,48 ~42,16 16,-4"
  '&'  => "60,56 ~48,96 22,96 ~-1,96 -1,74 ~-1,58 22,45 ~44,33 44,17 ~44,0 26,0 ~8,0 8,17 ~8,27 18,40 61,96"
  '♥'  => "30,92 4,52 ~-4,40 -4,28 ~-4,8 13,8 ~26,8 30,30 ~34,8 47,8 ~64,8 64,28 ~64,40 56,52 30,92"
  else => none
}

pub fn has_tubing(letter: Char) -> Bool { pattern(letter) is not none }

// A letter's strokes, measured from the middle of its foot.
pub fn strokes(letter: Char) -> List<Line> {
  text = pattern(letter) else panic("a message holds only letters that have tubing")
  text.split('|').list().map(read_stroke)
}

fn read_stroke(text: Str) -> Line {
  var points = List<Point>(), corner: Point? = none
  for word in text.words() {
    if word.strip_prefix("~") is some(rest) {
      corner = read_point(rest)
    } else if corner.take() is some(turn) {
      points.append(bend(points[points.size - 1], turn, read_point(word)))
    } else {
      points.push(read_point(word))
    }
  }

  Line { points }
}

fn read_point(text: Str) -> Point {
  [x, y] = text.split(',').list().filter_map(part => part.to_float())
    else panic("a pattern's point is two numbers")
  point(x - letter_width / 2.0, y - letter_height)
}
