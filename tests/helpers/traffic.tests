// What reached the simulated bridge.
import displaybridge { Bridge, Command, TakenWrite }

// The commands that the bridge has been sent, after the first `skipped` of them.
pub fn commands_sent(skipped: Size = 0) -> List<Command> {
  Bridge.send.calls[skipped..].map(call => call.args.command)
}

// The page, column and length of each write.
pub fn spans_of(writes: [TakenWrite]) -> List<(Int, Int, Int)> {
  writes.map(write => (write.address.page, write.address.column, write.length))
}

pub fn bytes_in(writes: [TakenWrite]) -> Int { writes.sum(write => write.length) }

pub fn expect_wake_before_display_on() {
  expect before Bridge.send(command) {
    command != :display_on or Bridge.send(:wake) returned :accepted
  }
}
