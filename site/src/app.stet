import site
import widgets/toasts
import ./announcements
import ./card
import ./controls { Controls }
import ./form { Form }
import ./insets { Insets }
import ./ocean { Ocean }

const config = site.Config { base: "./" }

view Page() {
  <main class="safety-card light">
    <header>
      <h1>"In the event of ocean"</h1>
      <p>"Type to someone far away. Your words will be used as monkey bars."</p>
    </header>
    <Form/>
    <div class="announcements" role="status">
      <p>{announcements.progress(card.crossing, card.missing, card.stage, card.names.recipient)}</p>
      for apology in announcements.apologies(card.typed, card.reading) {
        <p class="apology">{apology}</p>
      }
    </div>
    <div class="panels">
      <div class="main-panel"><Ocean/></div>
      <Insets/>
    </div>
    <Controls/>
    <toasts.ToastList/>
  </main>
}
