// The card is kept in the page's address, so that it outlasts a reload and can be sent as a link.
import browser
import router
import ./rules/continents { Continent }
import ./rules/crossing { Crossing }
import ./rules/names { Name, Names }
import ./rules/writing { Writing }

// This is far more than can be built, and keeps the address to a length that servers accept.
pub const longest_typing = 240

pub fn is_delivered() -> Bool { router.query("view") == "card" }

pub fn writing() -> Writing {
  Writing { crossing: crossing(), typed: typed(), names: names() }
}

fn crossing() -> Crossing {
  var chosen = Crossing(:north_america, :europe)
  if continent("from") is some(from) { chosen = chosen.leaving(from) }
  if continent("to") is some(to) { chosen = chosen.bound_for(to) }
  chosen
}

fn continent(name: Str) -> Continent? { Continent.from_name(try router.query(name)) }

// The message box shows nothing for a line break or a page break, so each becomes a space.
fn typed() -> Text {
  message = router.query("message") else "On my way"
  message.replace("\r\n", " ").replace("\r", " ").replace("\n", " ").replace("\u{c}", " ")
}

fn names() -> Names {
  Names {
    sender: Name(router.query("sender") else ""),
    recipient: Name(router.query("recipient") else ""),
  }
}

pub fn keep(written: Writing) { router.replace(of_form(written)) }

// A reply has its own place in the history, so the card that it answers is left as it was.
pub fn go_to_reply(delivered: Writing) { router.push(of_form(delivered.reply())) }

fn of_form(written: Writing) -> Href {
  (from, to) = (written.crossing.from.name, written.crossing.to.name)
  (sender, recipient) = (written.names.sender.text(), written.names.recipient.text())
  "?from={from}&to={to}&sender={sender}&recipient={recipient}&message={written.typed}"
}

// The link that delivers this card. A delivered card's is its own address, and a form's address is
// brought up to date first. After fast typing, the browser's can be a moment behind the router's.
pub fn link(written: Writing) -> Text {
  if is_delivered() { return window.origin + router.url }

  keep(written)
  window.origin + router.url + "&view=card"
}
