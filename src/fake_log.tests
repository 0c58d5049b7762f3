// Stands in for standard error, whose own stream a simulated machine doesn't have.
import unix { Stderr }
import ./backlog { LogStream }

pub shared type FakeLog {
  pub room: Size = Size.max_items(),  // the bytes that it takes before it's blocked
  pub is_closed: Bool = false,
}

pub FakeLog is LogStream {
  fn write_some(edit self, bytes: [u8]) -> Int? {
    if @is_closed { return none }
    taken = bytes.first_items(@room)
    @room -= taken.size
    _ = Stderr.write(taken)
    taken.size
  }
}
