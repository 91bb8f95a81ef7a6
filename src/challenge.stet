// When a speaker demands to know what the interpreter said.
import ./script
import ./turn { Exchange, true_marks }

// How a reaction differs from the one that the speaker expected.
pub type Surprise = too_warm | too_cold

// The warmth of the marks that were first heard, less that of those that were meant.
spec fn excess_warmth(exchange: Exchange) -> Int {
  gist = exchange.said.gist
  meant = true_marks(exchange.day, exchange.said)
  exchange.heard.marks.sum(mark => script.scripted_response(gist, mark)?.warmth else 0)
    - meant.sum(mark => script.scripted_response(gist, mark)?.warmth else 0)
}

// Returns none if the speaker sees nothing to challenge in the listeners' faces.
pub fn surprise(exchange: Exchange) -> Surprise? {
  claim never panics
  claim (result == :too_warm) == (excess_warmth(exchange) >= 2)
  claim (result == :too_cold) == (excess_warmth(exchange) <= -2)

  // A faithful interpreter is never accused.
  claim if exchange.heard.marks == true_marks(exchange.day, exchange.said) { result is none }

  excess = script.warmth_of(exchange.heard) - script.warmth_of(exchange.faithful())
  if excess >= 2 { :too_warm } else if excess <= -2 { :too_cold } else { none }
}
