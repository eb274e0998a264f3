import site
import widgets/toasts

// This has only tasks. It comes first, so that a card has changed before the chart's tasks look.
import ./history

import ./announcements
import ./card
import ./controls { Controls }
import ./delivered { Dedication, Print }
import ./form { Form }
import ./insets { Insets }
import ./ocean { Ocean }

const config = site.Config { base: "./" }

view Page() {
  <main class="safety-card light" class.delivered={card.is_delivered}>
    <header>
      <h1>"In the event of ocean"</h1>
      if not card.is_delivered {
        <p>"Type to someone far away. Your words will be used as monkey bars."</p>
      }
    </header>
    if card.is_delivered {
      <Dedication/>
    } else {
      <Form/>
      <div class="announcements" role="status">
        <p>
          {announcements.progress(card.crossing, card.missing, card.stage, card.names.recipient)}
        </p>
        for apology in announcements.apologies(card.typed, card.reading) {
          <p class="apology">{apology}</p>
        }
      </div>
    }
    <div class="panels">
      <div class="chart-and-print">
        <div class="main-panel"><Ocean/></div>
        if card.is_delivered { <Print/> }
      </div>
      <Insets/>
    </div>
    <Controls/>
    <toasts.ToastList/>
  </main>
}
