import system { FakeDisk }

// Gives the program what was typed, and then fails.
shared type BrokenKeyboard { typed: List<u8> }

BrokenKeyboard is Stdin {
  fn read(edit self, _max_bytes: Int) -> Stdin.read { :failed(:other) }

  fn read_into(edit self, edit into: [u8]) -> Stdin.read_into {
    if @typed.is_empty() { return :failed(:other) }
    into[0] = @typed.remove(0)
    :ok(1)
  }

  fn open_file(self) -> Stdin.open_file { :stream }

  fn stat_file(self) -> Stdin.stat_file { :stream }
}

with Fs, Disk, FileInfo, FileControl = FakeDisk.new()

test "what was delivered before the input failed is kept"
    with Stdin = BrokenKeyboard { typed: copy "heard\nup\n".bytes } {
  var today = Day(1), input = io.stdin()
  expect run(edit today, edit input) fails io.Error { .. }
  expect today.exchanges.map(exchange => exchange.heard.marks) == [[:heard]]
}
