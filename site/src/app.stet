import ./form { Form }
import ./ocean { Ocean }

view Page() {
  <main class="safety-card light">
    <header>
      <h1>"In the event of ocean"</h1>
      <p>"Type to someone far away. Your words will be used as monkey bars."</p>
    </header>
    <Form/>
    <div class="panels">
      <div class="main-panel"><Ocean/></div>
    </div>
  </main>
}
