import io
import system { FakeDisk }
import tasks
import server/scenarios { becomes_true, start_command }
import ./day { Day }
import ./games { transcript, transcript_of_bytes, with_game }
import ./play

test "the game shows its prompt, waits, and acts on each line" with scenarios {
  with_game(() => {
    game = start_command("")
    expect becomes_true(1s, () => game.stdout().ends_with("Type seen, heard, ask, help or quit.\n"))
    game.type_text("heard\n")
    expect becomes_true(1s, () => game.stdout().contains("We have waited for this day."))
    game.type_text("quit\n")
    expect game.wait_for_exit(1s) == 0
  })
}

test "a slip only brings the prompt back" with scenarios {
  with_game(() => {
    complaint =
      "That isn't one of the choices. Everyone waits.\nType seen, heard, ask, help or quit.\n"
    clumsy = transcript_of_bytes(1, concat(["\nup\n4\n", [0xff, 0x1b], "\nseen\r\n"]))
    expect clumsy.count(complaint) == 4
    expect clumsy.replace(complaint, "") == transcript_of_bytes(1, "seen\n")
  })
}

test "the last line needs no ending" with scenarios {
  with_game(() => {
    expect transcript_of_bytes(7, "heard\nup\nnarrow\nsame")
      == transcript(7, "heard up narrow same")
  })
}

// The lengths straddle the longest line that's read, and the sizes of the reader's buffer.
test "a line of over 4,096 bytes is one slip, even if it ends with a choice" with scenarios {
  size = each(4095, 4096, 4097, 4098, 8192, 8193, 65_536, 200_000)
  ending = each("\n", "\r\n")
  with_game(() => {
    long_line = "seen{ending}".pad_start(size)
    meant = if size <= 4096 { "seen\n" } else { "pardon\n" }
    expect transcript_of_bytes(1, "{long_line}heard\nbluff\nup\n")
      == transcript_of_bytes(1, "{meant}heard\nbluff\nup\n")
  })
}

test "the input may end in the middle of a long line" with scenarios {
  with_game(() => {
    expect transcript_of_bytes(1, "seen\n" + "x".repeat(10_000))
      == transcript_of_bytes(1, "seen\nx\n")
  })
}

// Gives the program `repeats` x's, which it never holds itself, and then what was typed. After
// that the input ends, or fails if the keyboard is broken.
pub shared type FakeKeyboard {
  pub repeats: Size = 0,
  pub typed: List<u8>,
  pub is_broken: Bool = false,
}

pub FakeKeyboard is Stdin {
  fn read(edit self, _max_bytes: Int) -> Stdin.read { :failed(:other) }

  fn read_into(edit self, edit into: [u8]) -> Stdin.read_into {
    if @repeats > 0 {
      count = min(@repeats, into.size)
      into[..count].fill('x')
      @repeats -= count
      return :ok(count)
    }

    if @typed.is_empty() {
      return if @is_broken { :failed(:other) } else { :closed }
    }

    into[0] = @typed.remove(0)
    :ok(1)
  }

  fn open_file(self) -> Stdin.open_file { :stream }

  fn stat_file(self) -> Stdin.stat_file { :stream }
}

test "a line that's too long for memory is only a slip"
    with Stdin = FakeKeyboard { repeats: 64 << 20, typed: copy "\nheard\n".bytes },
      Fs, Disk, FileInfo, FileControl = FakeDisk.new() {
  delivered = tasks.isolated(limits: tasks.Limits { memory: 4 << 20 }, () => {
    var today = Day(1), input = io.stdin()
    play.run(edit today, edit input)
    today.exchanges.map(exchange => exchange.translation.marks)
  })

  expect delivered == [[:heard]]
}
