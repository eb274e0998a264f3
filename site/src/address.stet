// The card is kept in the page's address, so that it outlasts a reload and can be sent as a link.
import browser
import router
import ./rules/continents { Continent }
import ./rules/crossing { Crossing }
import ./rules/names { Name, Names }

// This is far more than can be built, and keeps the address to a length that servers accept.
pub const longest_typing = 240

pub fn crossing() -> Crossing {
  var chosen = Crossing(:north_america, :europe)
  if continent("from") is some(from) { chosen = chosen.leaving(from) }
  if continent("to") is some(to) { chosen = chosen.bound_for(to) }
  chosen
}

fn continent(name: Str) -> Continent? { Continent.from_name(try router.query(name)) }

// The message box shows nothing for a line break or a page break, so each becomes a space.
pub fn typed() -> Text {
  message = router.query("message") else "On my way"
  message.replace("\r\n", " ").replace("\r", " ").replace("\n", " ").replace("\u{c}", " ")
}

pub fn is_delivered() -> Bool { router.query("view") == "card" }

pub fn names() -> Names {
  Names {
    sender: Name(router.query("sender") else ""),
    recipient: Name(router.query("recipient") else ""),
  }
}

pub fn keep(chosen: Crossing, text: Str, who: Names) { router.replace(of_form(chosen, text, who)) }

// A reply has its own place in the history, so the card that it answers is left as it was.
pub fn go_to_reply(delivered: Crossing, who: Names) {
  router.push(of_form(delivered.leaving(delivered.to), "", who.exchanged()))
}

fn of_form(chosen: Crossing, text: Str, who: Names) -> Href {
  (from, to) = (chosen.from.name, chosen.to.name)
  "?from={from}&to={to}&sender={who.sender.text()}&recipient={who.recipient.text()}&message={text}"
}

// The link that delivers the card, once that has been kept. After fast typing, the browser's own
// address can be a moment behind the router's.
pub fn link() -> Text {
  window.origin + router.url + (if is_delivered() { "" } else { "&view=card" })
}
