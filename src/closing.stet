// What's printed after the day has ended.
import ./account
import ./comparison
import ./day { Day }
import ./ending { Feeling }
import ./exchange { Exchange, goodwill_from }
import ./grammar { Mark }
import ./page
import ./speech
import ./story { Family }
import ./wording

pub fn show(today: Day) {
  claim show_account(today, :dorvik) called and show_account(today, :amalu) called
  claim show_comparison(today) called

  page.heading("The way home")
  page.paragraph(ending.epilogue(today))
  for family in Family.all { show_account(today, family) }
  show_comparison(today)
  show_totals(today)
}

fn show_account(today: Day, family: Family) {
  page.heading("The day, as the {family.title} tell it")
  for paragraph in account.paragraphs(today, family) { page.paragraph(paragraph) }
  page.paragraph(Feeling.of(today.goodwill(family)).last_word)
}

fn show_comparison(today: Day) {
  page.heading("What was added and lost")
  if today.exchanges.is_empty() { page.paragraph("Nothing was translated.") }
  for at, exchange in today.exchanges { show_changes(at + 1, exchange) }
}

fn show_changes(number: Int, exchange: Exchange) {
  remark = exchange.remark()
  page.paragraph(
    "{number}. {remark.speaker.title} to {remark.listener.title}: {remark.gist.english}"
  )
  page.item("   Said:   ", speech.spoken(exchange.said))
  if exchange.answer == :correct { page.item("   First:  ", speech.spoken(exchange.first)) }
  page.item("   Became: ", speech.spoken(exchange.translation))
  show_list("   Lost:   ", comparison.lost(exchange).map(mark => describe(mark)))
  show_list(
    "   Added:  ",
    comparison.added(exchange).map(mark => "{describe(mark)}, {describe_origin(exchange, mark)}"),
  )
  page.item("   Effect: ", describe_effect(exchange))
}

fn show_list(label: Str, entries: [Text]) {
  if entries.is_empty() { page.item(label, "nothing") }
  for entry in entries { page.item(label, entry) }
}

fn describe(mark: Mark) -> Text { "{wording.meaning(mark)} ({speech.sound(mark)})" }

fn describe_origin(exchange: Exchange, mark: Mark) -> Text {
  speaker = exchange.remark().speaker.title
  match comparison.origin(exchange, mark) {
    :asked => "which you asked {speaker} for"
    :as_meant => "as {speaker} meant"
    :corrected => "which you corrected"
    :adopted(meant) => "which {speaker} agreed to, having meant {wording.quoted(meant)}"
    :unmeant(meant) => "but {speaker} meant {wording.quoted(meant)}"
  }
}

fn describe_effect(exchange: Exchange) -> Text {
  effect = wording.by_family(family => goodwill_from(exchange, family))
  match exchange.outcome() {
    :unchallenged => effect
    :unanswered => "{effect} (unanswered)"
    :answered(answer) => "{effect} ({answer.past_tense})"
  }
}

fn show_totals(today: Day) {
  lost = today.exchanges.sum(exchange => comparison.lost(exchange).size)
  added = today.exchanges.sum(exchange => comparison.added(exchange).size)
  unmeant = comparison.count_unmeant(today.exchanges)
  page.paragraph("Lost: {lost}. Added: {added}. Added but never meant: {unmeant}.")
  page.item("", "Goodwill: {wording.by_family(family => today.goodwill(family))}.")
  page.item("", "To try the same day again, start with --day {today.number}.")
}
