// What the cabin crew would say.
import ./address { longest_typing }
import ./rules/crossing { Crossing }
import ./rules/journey { Stage }
import ./rules/message { Reading, longest }
import ./rules/names { Name }

pub fn progress(crossing: Crossing, missing: Int, stage: Stage, recipient: Name) -> Text {
  (from, to) = (crossing.departure.title, crossing.arrival.title)
  request = "Type {missing.with_noun("more letter", "more letters")} to reach {to}."
  match stage {
    :waiting => "{from} to {to} is {missing} letters. Please begin typing."
    :swinging if missing > 0 => request
    :swinging => "Your message reaches {to}. She is on her way."
    :dangling => "{reassurance(crossing, missing)} {request}"
    :arrived => welcome(crossing, recipient)
  }
}

// The reader of a delivered card can't add to it, and so is never asked to.
pub fn delivery(crossing: Crossing, missing: Int, stage: Stage, recipient: Name) -> Text {
  match stage {
    :waiting => "No message was supplied. Remain calm."
    :swinging => "A message is on its way from {crossing.departure.title}."
    :dangling => "{reassurance(crossing, missing)} The message is {missing.with_noun("letter", "letters")} short."
    :arrived => welcome(crossing, recipient)
  }
}

fn reassurance(crossing: Crossing, missing: Int) -> Text {
  ocean = crossing.ocean_after(crossing.letters_needed() - missing)
  "She is dangling above the {ocean.title}. This is normal."
}

fn welcome(crossing: Crossing, recipient: Name) -> Text {
  greeter = if recipient.is_empty() { "Someone" } else { recipient.text() }
  "She has arrived in {crossing.arrival.title}. {greeter} is there to take her coat."
}

pub fn apologies(typed: Str, reading: Reading) -> List<Text> {
  var lines = List<Text>()
  if not reading.left_out.is_empty() {
    lines.push("We regret that no tubing is carried for: {reading.left_out.join(" ")}")
  }

  if reading.message.is_cut_short {
    lines.push("Your allowance is {longest} letters. The rest will not travel.")
  } else if fills_field(typed) {
    lines.push("The message box is full. Any more will not travel.")
  }

  lines
}

// A field measures in UTF-16, and drops an emoji if there's room for only half of it.
fn fills_field(typed: Str) -> Bool { typed.utf16_size() >= longest_typing - 1 }
