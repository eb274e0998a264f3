// Breaks a long message into rows.

// A row holds the letters from `start` up to `end`.
pub data Row { start: Size, end: Size }

// Breaks the letters into as few rows of at most `width` as it can, and then evens them out.
pub fn balanced_rows(letters: [Char], width: Size) -> List<Row> {
  require width >= 1

  claim keeps_every_letter(result, letters, letters.size)
  claim every row in result { row.end - row.start <= width }

  var rows = wrap(letters, width)
  for narrower in reverse 1..width {
    candidate = wrap(letters, narrower)
    if candidate.size > rows.size or split_words(candidate) > split_words(rows) { break }
    rows = candidate
  }

  rows
}

fn split_words(rows: [Row]) -> Int { rows.count(row => rows.any(next => next.start == row.end)) }

// The rows go through the first `size` letters in order, and skip only the space at a break.
spec fn keeps_every_letter(rows: [Row], letters: [Char], size: Int) -> Bool {
  if rows.is_empty() { return size == 0 }

  rows[0].start == 0
    and (every row in rows { row.start < row.end <= letters.size })
    and (every i in 1..rows.size { goes_on(letters, rows[i - 1].end, rows[i].start) })
    and goes_on(letters, rows[rows.size - 1].end, size)
}

spec fn goes_on(letters: [Char], end: Int, next: Int) -> Bool {
  next == end or (next == end + 1 and 0 <= end < letters.size and letters[end] == ' ')
}

fn wrap(letters: [Char], width: Size) -> List<Row> {
  require width >= 1

  claim keeps_every_letter(result, letters, letters.size)
  claim every row in result { row.end - row.start <= width }

  var rows = List<Row>(), start = 0
  while start < letters.size {
    end = row_end(letters, start, width)
    rows.push(Row { start, end })
    start = if letters.get(end) == ' ' { end + 1 } else { end }
  }

  rows
}

fn row_end(letters: [Char], start: Size, width: Size) -> Size {
  require start < letters.size, width >= 1

  claim start < result <= min(start + width, letters.size)

  // A word is only split if it fills a whole row by itself.
  claim if result < letters.size and letters[result] != ' ' {
    result == start + width and every i in start + 1..result { letters[i] != ' ' }
  }

  if letters.size - start <= width { return letters.size }
  for end in reverse start + 1..=start + width {
    if letters[end] == ' ' { return end }
  }

  start + width
}
