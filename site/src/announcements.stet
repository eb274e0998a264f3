// What the cabin crew would say.
import ./address { longest_typing }
import ./rules/crossing { Crossing }
import ./rules/journey { Stage }
import ./rules/message { Reading, longest }
import ./rules/names { Name }

pub fn progress(crossing: Crossing, missing: Int, stage: Stage, recipient: Name) -> Text {
  (from, to) = (crossing.departure.title, crossing.arrival.title)
  request = "Type {missing.with_noun("more letter", "more letters")} to reach {to}."
  ocean = crossing.ocean_after(crossing.letters_needed() - missing)
  greeter = if recipient.is_empty() { "Someone" } else { recipient.text() }
  match stage {
    :waiting => "{from} to {to} is {missing} letters. Please begin typing."
    :swinging if missing > 0 => request
    :swinging => "Your message reaches {to}. She is on her way."
    :dangling => "She is dangling above the {ocean.title}. This is normal. {request}"
    :arrived => "She has arrived in {to}. {greeter} is there to take her coat."
  }
}

pub fn apologies(typed: Str, reading: Reading) -> List<Text> {
  var lines = List<Text>()
  if not reading.left_out.is_empty() {
    lines.push("We regret that no tubing is carried for: {reading.left_out.join(" ")}")
  }

  if reading.is_cut_short {
    lines.push("Your allowance is {longest} letters. The rest will not travel.")
  } else if fills_field(typed) {
    lines.push("The message box is full. Any more will not travel.")
  }

  lines
}

// A field measures in UTF-16, and drops an emoji if there's room for only half of it.
fn fills_field(typed: Str) -> Bool { typed.utf16_size() >= longest_typing - 1 }
