fn lines(text: Str, width: Size) -> List<Str> {
  balanced_rows(text.chars.list(), width).map(row => text[row.start..row.end])
}

expect lines("", 5).is_empty()
expect lines("PUT THE KETTLE ON", 14) == ["PUT THE", "KETTLE ON"]
expect lines("SEE YOU SOON", 7) == ["SEE YOU", "SOON"]
expect lines("CONGRATULATIONS", 10) == ["CONGRATU", "LATIONS"]

// Evening the rows out never splits a word that fitted.
expect lines("WONDERFUL A", 9) == ["WONDERFUL", "A"]
