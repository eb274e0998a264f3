// What only the delivered card has. Its words change as she goes, so each place keeps room for the
// words that it will end with, and nothing below it moves.
import ./announcements
import ./card
import ./rules/journey { Stage, ending }
import ./rules/message { cut_notice }

pub view Dedication() {
  live last_words = announcement(ending(card.course))

  <div class="greeting">
    <h2 class="dedication">{card.names.dedication()}</h2>
    <div class="announcements reserved" role="status" data-room={@last_words}>
      <p>{announcement(card.stage)}</p>
    </div>
  </div>
}

fn announcement(stage: Stage) -> Text {
  announcements.delivery(card.crossing, card.missing, stage, card.names.recipient)
}

pub view Print() {
  <div class="print">
    <PrintedLine words={card.reading.message.text()}/>
    if card.reading.message.is_cut_short {
      <div class="cut-notice"><PrintedLine words={cut_notice}/></div>
    }
  </div>
}

view PrintedLine(words: Str) {
  <div class="reserved" data-room={words}>
    if card.stage is :arrived | :dangling { <p>{words}</p> }
  </div>
}
