// What's printed during the day: its scenes, remarks, menus, reactions and challenges.
import ./challenge { Challenge }
import ./command { Command, Prompt }
import ./day { Day }
import ./demands
import ./exchange { Answer, Exchange }
import ./grammar { Distinction, Mark, Sentence }
import ./page
import ./script
import ./speech
import ./story { Awkwardness, Intent, Line }
import ./turn { Turn }
import ./wording

pub fn show_scene_opened_by(line: Line) {
  index = script.scene_index(line.gist)
  scene = script.scenes[index]
  if line != scene.opening { return }
  page.heading("{index + 1} of {script.scenes.size}: {scene.title}")
  page.paragraph(scene.setting)
}

pub fn show_remark(turn: Turn) {
  remark = turn.remark()
  said = turn.draft.original
  page.paragraph(
    "{remark.speaker.title} says to {remark.listener.title}, in {said.language.title}:"
  )
  show_sentence(said)
  if said.gaps().is_empty() {
    page.paragraph("For once, {said.language.other().title} needs nothing more from you.")
  }
}

fn show_sentence(sentence: Sentence) {
  page.item("    ", "\"{speech.spoken(sentence)}\"")
  page.item("    ", sentence.gist.english)
  for mark in sentence.marks {
    page.item("      {speech.sound(mark)}: ", wording.meaning(mark))
  }
}

pub fn show_gap(turn: Turn, prompt: Prompt, reusable: List<Mark>?) {
  proved require turn.draft.next_gap() is some(next) and prompt == :gap(next, reusable is not none)

  :gap(gap, _) = prompt else panic("that isn't a gap's prompt")
  speaker = turn.remark().speaker.title
  page.paragraph("{turn.draft.original.language.other().title} must say {wording.question(gap)}.")
  page.item("", turn.hint(gap) else "{speaker}'s manner gives nothing away.")
  for_each_numbered(prompt, (label, choice) => match choice {
    :supply(mark) => page.item(label, wording.meaning(mark))
    else => page.item(label, "ask {speaker}, and risk an awkward moment")
  })

  if reusable is some(marks) {
    words = marks.map(mark => wording.keyword(mark)).join(", ")
    page.item("    {padded_word(prompt, :same)}", "as last time: {words}")
  }
}

// Passes on each choice in the prompt's menu, with a label that has its number and its word.
fn for_each_numbered(prompt: Prompt, show_row: fn(Str, Command)) {
  for at, choice in command.menu(prompt) {
    show_row("  {at + 1} {padded_word(prompt, choice)}", choice)
  }
}

fn padded_word(prompt: Prompt, choice: Command) -> Text {
  choice.keyword().pad_end(if prompt is :gap(_, _) { 8 } else { 10 })
}

pub fn show_prompt(prompt: Prompt) {
  choices = command.menu(prompt) + command.unnumbered(prompt)
  words = choices.map(choice => choice.keyword())
  Console.print("Type {words[..words.size - 1].join(", ")} or {words[words.size - 1]}.")
}

pub fn show_complaint() {
  Console.print("That isn't one of the choices. Everyone waits.")
}

pub fn show_question(turn: Turn, gap: Distinction, intent: Intent) {
  speaker = turn.remark().speaker
  page.paragraph("You ask {speaker.title} {wording.question(gap)}.")
  page.item("", intent.explanation)
  page.item("", "(The {speaker.family.title} {embarrassment(intent.awkwardness)}.)")
}

pub fn show_delivery(translation: Sentence) {
  proved require script.is_translation(translation)

  listener = script.remark_for(translation.gist).listener
  page.paragraph("You tell {listener.title}, in {translation.language.title}:")
  show_sentence(translation)
  page.paragraph(script.responses_to(translation).map(response => response.reaction).join("\n"))
  page.item("", "(The {listener.family.title} {mood(script.warmth_of(translation))}.)")
}

pub fn show_challenge(today: Day, open: Challenge, prompt: Prompt) {
  proved require prompt == :challenge(open.can_persuade)

  exchange = open.exchange
  speaker = exchange.remark().speaker
  page.paragraph(demands.words(speaker, open.tenor))

  fault = if open.tenor.surprise == :too_warm { "warm" } else { "cold" }
  earned = wording.signed(script.warmth_of(exchange.first))
  expected = wording.signed(script.warmth_of(exchange.faithful()))
  page.item(
    "",
    "(The reaction was too {fault}: {earned}, where {speaker.title} expected {expected}.)",
  )
  for mark in exchange.first.marks {
    meant = exchange.meant(mark.distinction)
    if mark == meant { continue }
    page.item(
      "",
      "You said {wording.quoted(mark)}, but {speaker.title} meant {wording.quoted(meant)}.",
    )
  }

  page.paragraph("Goodwill so far: {wording.by_family(family => today.goodwill(family))}.")
  for_each_numbered(prompt, (label, choice) => {
    if choice is :answer(answer) { page.item(label, offer(open, answer)) }
  })
}

fn offer(open: Challenge, answer: Answer) -> Text {
  speaker = open.exchange.remark().speaker
  action = match answer {
    :correct => "say it again as {speaker.title} meant it"
    :bluff => "admit nothing, and let it stand"
    :persuade => "own up, and have {speaker.title} adopt your version"
  }

  cost = open.cost(answer)
  if cost == 0 { return "{action} (costs nothing)" }
  "{action} (costs the {speaker.family.title} {cost})"
}

pub fn show_answer(exchange: Exchange, answer: Answer) {
  speaker = exchange.remark().speaker.title
  listener = exchange.remark().listener.title
  page.paragraph(match answer {
    :correct => "You beg {speaker}'s pardon, and turn back to {listener}."
    :bluff => "You swear that it was word for word. {speaker} gives you a long look."
    :persuade =>
      "You own up. {speaker} takes another look at {listener}, and decides to have meant it."
  })
}

table embarrassment(awkwardness: Awkwardness) -> Str {
  0 => "don't mind the question"
  1 => "wish you hadn't asked"
  2 => "are mortified"
}

fn mood(warmth: Int) -> Str {
  match warmth {
    0 => "take it in their stride"
    1 => "warm a little"
    -1 => "cool a little"
    else => if warmth > 0 { "are delighted" } else { "turn frosty" }
  }
}
