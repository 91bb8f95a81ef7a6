// What a translation added to its original, and what it lost.
import ./exchange { Exchange }
import ./grammar { Mark, Sentence }
import ./secret { Secret }

// A mark is listed once if it's in this sentence and not in the other.
spec fn times_due(mark: Mark, sentence: Sentence, other: Sentence) -> Int {
  if sentence.marks.has(mark) and not other.marks.has(mark) { 1 } else { 0 }
}

pub fn lost(exchange: Exchange) -> List<Mark> {
  claim every mark: Mark {
    result.count(listed => listed == mark) == times_due(mark, exchange.said, exchange.translation)
  }

  // The languages share no distinction, so nothing that the speaker marked may go unreported.
  claim every mark in exchange.said.marks { result.has(mark) }
  claim result.size <= 2

  marks_only_in(exchange.said, exchange.translation)
}

pub fn added(exchange: Exchange) -> List<Mark> {
  claim every mark: Mark {
    result.count(listed => listed == mark) == times_due(mark, exchange.translation, exchange.said)
  }

  // Nothing that the interpreter filled in may pass for the speaker's own words.
  claim result == exchange.translation.marks and result.size <= 2

  marks_only_in(exchange.translation, exchange.said)
}

fn marks_only_in(sentence: Sentence, other: Sentence) -> List<Mark> {
  sentence.marks.filter(mark => not other.marks.has(mark))
}

// Where an added mark came from.
pub type Origin = asked | as_meant | corrected | adopted(meant: Mark) | unmeant(meant: Mark)

// The claims go back to the day's secret, so that a slip in `Exchange.meant` can't hide in both.
spec fn really_meant(exchange: Exchange, mark: Mark) -> Mark {
  Secret.of(exchange.day, exchange.said.gist, mark.distinction).mark
}

pub fn origin(exchange: Exchange, mark: Mark) -> Origin {
  // A mark is called unmeant just when the speaker meant another and wasn't persuaded, and
  // adopted just when they were. Either way, it names the one that they meant.
  claim (result is :unmeant(_))
    == (mark != really_meant(exchange, mark) and exchange.answer != :persuade)
  claim (result is :adopted(_))
    == (mark != really_meant(exchange, mark) and exchange.answer == :persuade)
  claim if result is :unmeant(named) | :adopted(named) { named == really_meant(exchange, mark) }

  // A player who asked is never blamed for what they were told.
  claim if exchange.translation.marks.has(mark) {
    (result is :asked) == exchange.asked.has(mark.distinction)
  }

  // A correction is only credited with the marks that it changed.
  claim if exchange.translation.marks.has(mark) {
    (result is :corrected) == (exchange.answer == :correct and not exchange.first.marks.has(mark))
  }

  meant = exchange.meant(mark.distinction)
  if mark != meant {
    return if exchange.answer == :persuade { :adopted(meant) } else { :unmeant(meant) }
  }

  if not exchange.first.marks.has(mark) { return :corrected }
  if exchange.asked.has(mark.distinction) { :asked } else { :as_meant }
}

pub fn count_unmeant(exchanges: [Exchange]) -> Int {
  claim result == exchanges.sum(
    exchange => exchange.translation.marks.count(
      mark => mark != really_meant(exchange, mark) and exchange.answer != :persuade
    )
  )

  exchanges.sum(exchange => added(exchange).count(mark => origin(exchange, mark) is :unmeant(_)))
}
