// The loops that play a day. Their claims tie what's typed to what's done, and to what's shown.
import io
import ./briefing
import ./challenge { Challenge }
import ./command { Prompt }
import ./day { Day }
import ./exchange { Answer }
import ./keyboard { read_choice }
import ./screen
import ./turn { Turn }

// Plays the day as far as it gets. If the input fails, the day keeps what was delivered before
// that.
pub fn run(edit today: Day, edit input: io.Reader) {
  proved require today.open_challenge() is none

  // What the listeners are shown to hear, and what the day records, is the player's translation
  // or their correction of it.
  claim before screen.show_delivery(translation) {
    (last Turn.finish returned exchange and exchange.translation == translation)
      or (last Day.answer(_, :correct) returned corrected and corrected.translation == translation)
  }

  claim before Day.record(_, recorded) {
    last Turn.finish returned exchange and exchange == recorded
  }

  // Every translation is both shown and recorded, and none is forgotten, however the day ends.
  claim after Turn.finish(_) returned exchange {
    screen.show_delivery(exchange.translation) called and Day.record(_, exchange) called
  }

  claim today.exchanges.size == old today.exchanges.size + Day.record.calls.size

  // No sentence is challenged twice, and a challenge is only left open by a player who leaves.
  claim before face_challenge(_, _, _) {
    after face_challenge(_, _, _) returned _ { Day.record called }
  }

  claim if succeeds {
    today.open_challenge() is none or last face_challenge returned false
  }

  claim if succeeds {
    today.next_line() is none or last fill_gaps returned false or last face_challenge returned false
  }

  claim never uses Stdin except [read_choice]

  briefing.show(today.number)
  while today.next_line() is some(line) {
    invariant today.open_challenge() is none

    var turn = Turn(today.number, line)
    screen.show_scene_opened_by(line)
    screen.show_remark(turn)
    if not fill_gaps(today, edit turn, edit input) { break }

    exchange = turn.finish()
    screen.show_delivery(exchange.translation)

    // It's recorded before any challenge, so that it stands if the day ends there.
    today.record(exchange)
    if today.open_challenge() is some(open) {
      if not face_challenge(edit today, open, edit input) { break }
    }
  }
}

// Whether a choice has been read since a gap was last filled.
spec fn is_choice_unused() -> Bool {
  (after Turn.supply(_, _) returned _ { read_choice called })
    and (after Turn.reuse(_, _) returned _ { read_choice called })
    and (after Turn.ask(_, _) returned _ { read_choice called })
}

// Returns false if the player leaves first.
fn fill_gaps(today: Day, edit turn: Turn, edit input: io.Reader) -> Bool {
  proved require today.next_line() == turn.line
  claim if succeeds and result { turn.draft.next_gap() is none }
  claim turn.day == old turn.day and turn.line == old turn.line

  // A gap is only filled as the latest line says, and only `same` fills two with one line.
  claim before Turn.supply(_, mark) {
    last read_choice(_, prompt) returned some(:supply(chosen))
      and prompt.is_for(mark.distinction)
      and chosen == mark
      and is_choice_unused()
  }

  claim before Turn.ask(_, gap) {
    last read_choice(_, prompt) returned some(:ask) and prompt.is_for(gap) and is_choice_unused()
  }

  // `same` fills the day's offer, and those are the marks that the latest menu was given.
  claim before Turn.reuse(filling, marks) {
    today.reusable_marks(filling) is some(offered) and offered == marks
  }

  claim before Turn.reuse(_, marks) {
    last read_choice returned some(:same)
      and is_choice_unused()
      and last screen.show_gap(_, _, offered) returned _
      and offered is some(shown)
      and shown == marks
  }

  // The menu is given the day's offer, and the prompt names and accepts just what the menu has.
  claim before screen.show_gap(filling, _, offered) { offered == today.reusable_marks(filling) }
  claim before read_choice(_, prompt) {
    last screen.show_prompt(shown) returned _
      and shown == prompt
      and last screen.show_gap(_, listed, _) returned _
      and listed == prompt
  }

  // No choice is ignored, and a slip never ends the day.
  claim after read_choice(_, _) returned some(:same) { Turn.reuse called }
  claim after read_choice(_, _) returned some(:supply(mark)) { Turn.supply(_, mark) called }
  claim after read_choice(_, prompt) returned some(:ask) {
    prompt is :gap(gap, _) and Turn.ask(_, gap) called
  }

  claim if succeeds and not result { last read_choice returned some(:quit) }

  // The explanation that's shown for a question is the one that the speaker has just given.
  claim before screen.show_question(_, gap, intent) {
    last Turn.ask(_, gap) returned given and given == intent
  }

  var needs_menu = true
  while turn.draft.next_gap() is some(gap) {
    // After a slip, the menu that's on the screen is still the right one.
    invariant needs_menu
      or last screen.show_gap(_, listed, offered) returned _
        and turn.draft.next_gap() is some(next)
        and listed == :gap(next, offered is not none)
        and offered == today.reusable_marks(turn)

    reusable = today.reusable_marks(turn)
    prompt = Prompt.gap(gap, reusable is not none)
    if needs_menu { screen.show_gap(turn, prompt, reusable) }
    screen.show_prompt(prompt)
    choice = read_choice(edit input, prompt)
    needs_menu = choice is not none
    match choice {
      some(:supply(mark)) => turn.supply(mark)
      some(:ask) => {
        intent = turn.ask(gap)
        screen.show_question(turn, gap, intent)
      }
      some(:same) => turn.reuse(reusable else panic("that wasn't offered"))
      some(:answer(_)) => panic("that isn't on a gap's menu")
      some(:help) => briefing.show_rules()
      some(:quit) => return false
      none => screen.show_complaint()
    }
  }

  true
}

// Returns false if the player leaves without answering.
fn face_challenge(edit today: Day, open: Challenge, edit input: io.Reader) -> Bool {
  proved require today.open_challenge() == open
  claim screen.show_challenge(old today, open, _) called
  claim if succeeds and result { today.open_challenge() is none }
  claim today.exchanges.size == old today.exchanges.size

  // The challenge is answered just as the player says, and leaving it changes nothing.
  claim before Day.answer(_, answer) { last read_answer returned some(chosen) and chosen == answer }
  claim after read_answer(_, _, _) returned some(answer) { Day.answer(_, answer) called }
  claim if fails or not result { identical(today, old today) }

  // The listeners hear a correction, and nothing of any other answer.
  claim after Day.answer(_, answer) returned answered {
    if answer == :correct { screen.show_delivery(answered.translation) called }
  }

  claim before screen.show_delivery(translation) {
    last Day.answer(_, :correct) returned corrected and corrected.translation == translation
  }

  answer = read_answer(today, open, edit input) else return false
  answered = today.answer(answer)
  screen.show_answer(answered, answer)
  if answer == :correct { screen.show_delivery(answered.translation) }
  true
}

// Returns none if the player leaves.
fn read_answer(today: Day, open: Challenge, edit input: io.Reader) -> Answer? {
  claim if succeeds and result == :persuade { open.can_persuade }

  // No answer is ignored or made up, and a slip never ends the day.
  claim every read_choice(_, _) returned choice {
    if choice is some(:answer(answer)) { succeeds and result == answer }
  }

  claim if succeeds {
    last read_choice(_, :challenge(open.can_persuade)) returned choice and match result {
      some(answer) => choice == :answer(answer)
      none => choice == :quit
    }
  }

  prompt = Prompt.challenge(open.can_persuade)
  screen.show_challenge(today, open, prompt)
  loop {
    screen.show_prompt(prompt)
    match read_choice(edit input, prompt) {
      some(:answer(answer)) => return answer
      some(:supply(_) | :ask | :same) => panic("that isn't on a challenge's menu")
      some(:help) => {
        briefing.show_rules()
        screen.show_challenge(today, open, prompt)
      }
      some(:quit) => return none
      none => screen.show_complaint()
    }
  }
}
