// Keeps the card and the address in step. The address follows the form as it's written in, and the
// card follows the address through Reply, Back and Forward.
import router
import ./address
import ./card
import ./playback
import ./rules/writing { Writing }

// After fast typing, Back can leave the reply's address a few keys behind, so Forward uses this.
var reply_as_left: Writing? = none

// The router keeps within the browser's limit on how often an address may change.
task keep_address {
  run while not card.is_delivered
  restart on card.writing

  if card.writing != address.writing() { address.keep(card.writing) }
}

// Reply, Back and Forward go between a delivered card and the form, and each opens its card afresh.
task change_card {
  run while card.is_delivered != address.is_delivered()

  var written = address.writing()
  if not card.is_delivered {
    @reply_as_left = card.writing
  } else if router.arrival == :back_forward and @reply_as_left is some(left) {
    written = left
  }

  playback.reset()
  card.open(written, address.is_delivered())
}
