import unix { FakeStderr, Stderr }
import ./fake_log { FakeLog }

with Stderr = FakeStderr.new(), LogStream = FakeLog { room: 0 }

// Frees the log, and returns all that has come out of it.
fn read_all(edit lines: Lines) -> List<Text> {
  LogStream.is_closed = false
  LogStream.room = Size.max_items()
  expect not lines.write_waiting()
  Stderr.bytes.utf8_lossy().lines().map(line => copy line)
}

type Step = log | make_room(u8) | close | reopen

test "however the log is read, every line comes out whole, once and in order" (steps: List<Step>) {
  var lines = Lines.new(), logged = List<Text>()
  for at, step in steps {
    match step {
      :log => {
        lines.add("line {at}")
        logged.push("line {at}")
      }
      :make_room(size) => LogStream.room = Int(size) % 16
      :close | :reopen => LogStream.is_closed = step is :close
    }
  }

  expect read_all(edit lines) == logged
}

test "10,000 lines can wait, and one line takes the place of any more" {
  extra = each(0, 1, 500)
  var lines = Lines.new()
  for at in 0..10_000 + extra { lines.add("line {at}") }
  _ = read_all(edit lines)
  lines.add("later")

  var written = read_all(edit lines)
  if extra > 0 {
    expect written.remove(10_000).cut(' ').1 == "lines dropped while the log was blocked: {extra}"
  }

  expect written == List.filled_by(10_000, at => "line {at}") + ["later"]
}

test "a log that isn't blocked drops nothing, however many lines come at once" {
  LogStream.room = Size.max_items()
  var lines = Lines.new()
  for at in 0..20_000 { lines.add("line {at}") }
  expect read_all(edit lines).size == 20_000
}
