pub const every_letter = `ABCDEFGHIJKLMNOPQRSTUVWXYZ0123456789.,!?:;'"-+/()&♥`

// No tubing strays outside this, so letters whose boxes are apart can't touch.
pub const letter_box = geometry.Area { left: -34.1, top: -100.1, width: 68.2, height: 110.2 }

test "every letter has a shape of its own, which fits the box" {
  var seen = List<List<Line>>()
  for letter in every_letter.chars {
    shape = strokes(letter)
    expect shape.all(stroke => stroke.points.all(spot => letter_box.has(spot)))
    expect not seen.has(shape)
    seen.push(shape)
  }
}

test "the list above misses no letter" {
  for code in 0..128 {
    expect has_tubing(Char(u8(code))) == every_letter.bytes.has(u8(code))
  }
}

expect strokes('L') == [Line { points: [point(-28, -96), point(-28, 0), point(28, 0)] }]
