expect Message("  see   you\tsoon ").text() == "SEE YOU SOON"
expect Message("        ").letters.is_empty()
expect Message("Grüße, Søren… it’s me ❤️").text() == "GRUSSE, SOREN... IT'S ME ♥"

test "what can't be built is named once, and doubles no space" {
  reading = read_typing("a 🐋 b 🐋 %")
  expect reading.message.text() == "A B"
  expect reading.left_out == ["🐋", "%"]
}

test "a message is cut at 80 letters, and never after a space" {
  expect not Message("a".repeat(80) + "  ").is_cut_short
  expect Message("a".repeat(81)).is_cut_short
  expect Message("a".repeat(81)).letters.size == 80
  expect Message("a".repeat(79) + " b").letters.size == 79
}

test "any typing gives letters that can be built, and that read back the same" (typed: Text) {
  message = Message(typed)
  expect message.letters.all(letter => letter == ' ' or has_tubing(letter))
  expect Message(message.text()) == Message { ..message, is_cut_short: false }
}
