import system { FakeDisk }
import tasks
import ./phrasebook { Gist }

// Gives the program `repeats` x's, which it never holds itself, and then what was typed. After
// that the input ends, or fails if the keyboard is broken.
shared type FakeKeyboard { repeats: Size = 0, typed: List<u8>, is_broken: Bool = false }

FakeKeyboard is Stdin {
  fn read(edit self, _max_bytes: Int) -> Stdin.read { :failed(:other) }

  fn read_into(edit self, edit into: [u8]) -> Stdin.read_into {
    if @repeats > 0 {
      count = min(@repeats, into.size)
      into[..count].fill('x')
      @repeats -= count
      return :ok(count)
    }

    if @typed.is_empty() {
      return if @is_broken { :failed(:other) } else { :closed }
    }

    into[0] = @typed.remove(0)
    :ok(1)
  }

  fn open_file(self) -> Stdin.open_file { :stream }

  fn stat_file(self) -> Stdin.stat_file { :stream }
}

with Fs, Disk, FileInfo, FileControl = FakeDisk.new()

test "what was delivered before the input failed is kept"
    with Stdin = FakeKeyboard { typed: copy "heard\nup\n".bytes, is_broken: true } {
  var today = Day(1), input = io.stdin()
  expect run(edit today, edit input) fails io.Error { .. }
  expect today.exchanges.map(exchange => exchange.heard.marks) == [[:heard]]
}

test "a translation stands if the input fails at its challenge"
    with Stdin = FakeKeyboard { typed: copy "seen\n".bytes, is_broken: true } {
  var today = Day(7), input = io.stdin()
  expect run(edit today, edit input) fails io.Error { .. }
  expect today.open_challenge() is not none
  expect today.exchanges.map(exchange => exchange.heard.marks) == [[:seen]]
  expect (today.goodwill(:dorvik), today.goodwill(:amalu)) == (-1, 0)
}

test "a line that's too long for memory is only a slip"
    with Stdin = FakeKeyboard { repeats: 64 << 20, typed: copy "\nheard\n".bytes } {
  delivered = tasks.isolated(limits: tasks.Limits { memory: 4 << 20 }, () => {
    var today = Day(1), input = io.stdin()
    run(edit today, edit input)
    today.exchanges.map(exchange => exchange.heard.marks)
  })

  expect delivered == [[:heard]]
}

// The words in the rules that tell a player not to put this remark as hearsay.
table warning_about(gist: Gist) -> Str? {
  :dropped_trunk or :eaten_cake => "used to accuse someone"
  :leaky_ferry                  => "what the speaker ought to know at first hand"
  else                          => none
}

test "hearsay warms the Dorviks, except just where the rules warn that it won't" {
  gist = each(Gist.all)
  for reading in script.remark_for(gist).readings.filter(reading => reading.mark == :heard) {
    if warning_about(gist) is some(warning) {
      expect reading.if_heard.warmth < 0
      expect help.replace("\n", " ").contains(warning)
    } else {
      expect reading.if_heard.warmth > 0
    }
  }
}
