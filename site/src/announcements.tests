fn dangling(crossing: Crossing, written: Size) -> Text {
  progress(crossing, crossing.letters_missing(written), :dangling)
}

test "HI from Norway leaves her above the Arctic, though she's bound for Samoa" {
  expect dangling(Crossing(:europe, :oceania), 2)
    == "She is dangling above the Arctic Ocean. This is normal. Type 35 more letters to reach Apia."
}
