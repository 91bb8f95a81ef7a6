// Reads the player's lines, in small pieces however long they are.
import io
import ./command { Command, Prompt }

// A terminal doesn't take a longer line than this, counting its ending.
const max_line_bytes = 4096

// Reads one line, and returns none if it's a slip. The end of the input counts as `quit`.
pub fn read_choice(edit input: io.Reader, prompt: Prompt) -> Command? {
  claim if succeeds and result is some(:supply(mark)) { prompt.is_for(mark.distinction) }
  claim if succeeds and result is some(:ask) { prompt is :gap(_, _) }
  claim if succeeds and result is some(:same) { prompt is :gap(_, true) }
  claim if succeeds and result is some(:answer(answer)) {
    prompt is :challenge(can_persuade) and (answer != :persuade or can_persuade)
  }

  claim io.Reader.read_line.calls.size == 1
  claim before io.Reader.read_line(_, max_bytes) { max_bytes >= 4096 }
  claim before skip_line(_) { io.Reader.read_line failed _ }
  claim before command.parse(typed, _) {
    last io.Reader.read_line returned some(line) and line == typed
  }

  claim if succeeds {
    (last command.parse(_, prompt) returned choice and choice == result)
      or (last io.Reader.read_line returned none and result == :quit)
      or (io.Reader.read_line failed io.Error { reason: :too_large, .. } and result is none)
  }

  line = input.read_line(max_line_bytes) catch io.Error { reason: :too_large, .. } {
    skip_line(edit input)
    return none
  }

  typed = line else return :quit
  command.parse(typed, prompt)
}

// Drops the rest of a line, a buffer at a time.
fn skip_line(edit input: io.Reader) {
  while input.fill(1) > 0 {
    end = input.buffered().find('\n')
    input.skip(end.map(at => at + 1) else input.buffered().size)
    if end is not none { return }
  }
}
