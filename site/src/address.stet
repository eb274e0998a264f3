// The card is kept in the page's address, so that it outlasts a reload and can be sent as a link.
import browser
import router
import ./rules/continents { Continent }
import ./rules/crossing { Crossing }

// This is far more than can be built, and keeps the address to a length that servers accept.
pub const longest_typing = 240

pub fn crossing() -> Crossing {
  var chosen = Crossing(:north_america, :europe)
  if continent("from") is some(from) { chosen = chosen.leaving(from) }
  if continent("to") is some(to) { chosen = chosen.bound_for(to) }
  chosen
}

fn continent(name: Str) -> Continent? { Continent.from_name(try router.query(name)) }

// The message box shows nothing for a line break or a page break, so each becomes a space.
pub fn typed() -> Text {
  message = router.query("message") else "On my way"
  message.replace("\r\n", " ").replace("\r", " ").replace("\n", " ").replace("\u{c}", " ")
}

pub fn keep(chosen: Crossing, text: Str) {
  router.replace("?from={chosen.from.name}&to={chosen.to.name}&message={text}")
}

// After fast typing, the browser's own address can be a moment behind the router's.
pub fn link() -> Text { window.origin + router.url }
