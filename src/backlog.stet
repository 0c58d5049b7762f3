// A log that never waits for its reader. Lines that can't be written yet wait here instead.
import exec
import net
import system { LogLevel, LogRecord }
import tasks

const max_waiting_lines = 10_000

// How long the lines that are still waiting at the end are given.
pub const last_wait = 5s

// Where the log goes. A write takes as many bytes as there's room for, which may be 0. It returns
// none if waiting isn't likely to help, as with a closed pipe or a full disk.
pub port LogStream {
  write_some(bytes: [u8]) -> Int?
}

default LogStream = StandardError {}

shared type StandardError { conn: net.ConnId? = none }

StandardError is LogStream {
  fn write_some(edit self, bytes: [u8]) -> Int? {
    if @conn is none and Exec.standard_stream(:error) is :ok(conn) { @conn = conn }
    if Net.write_some(try @conn, bytes) is :sent(size) { size } else { none }
  }
}

pub shared port Backlog = Lines { add, write_waiting }

pub type Lines {
  waiting: Deque<List<u8>> = Deque(),  // The first may have been written in part.
  dropped: Size = 0,                   // since the last of those
}
  claim @waiting.size <= max_waiting_lines

  // A line is only dropped if there's no room, and its place is counted before another takes it.
  claim @dropped == 0 or @waiting.size == max_waiting_lines

pub fn Lines.new() -> Lines { Lines {} }

fn Lines.add(edit self, line: LogLine) {
  if @waiting.size < max_waiting_lines { @waiting.push_back(ended(line)) } else { @dropped += 1 }
  _ = @write_waiting()
}

fn ended(line: LogLine) -> List<u8> { concat([Str(line), "\n"]) }

// Writes all that there's room for. Returns whether the rest is waiting for a reader.
fn Lines.write_waiting(edit self) -> Bool {
  while edit @waiting.first() is some(line) {
    size = LogStream.write_some(line) else return false
    if size < line.size {
      line.remove_range(0, size)
      return true
    }

    @waiting.pop_front()
    if @dropped > 0 {
      @waiting.push_back(ended("{Clock.now()} lines dropped while the log was blocked: {@dropped}"))
      @dropped = 0
    }
  }

  false
}

// Provides `Log` by way of the backlog.
pub data Logger {}

pub Logger is Log {
  fn line(self, line: LogLine) { Backlog.add(line) }
  fn record(self, record: LogRecord) { Backlog.add(record.text()) }
  fn is_enabled(self, _level: LogLevel) -> Bool { true }
}

// Runs `work`, and writes the waiting lines as room appears, until `last_wait` after it has ended.
pub fn write_during<R: Owned, E>(work: fn() -> R fails E) -> R fails E {
  outcome = tasks.cancel_when(work, () => {
    while tasks.sleep(250ms) is :woke { catch_up() }
  })

  tasks.limit_waits(last_wait, catch_up)
  outcome
}

fn catch_up() {
  while Backlog.write_waiting() and tasks.sleep(10ms) is :woke {}
}
