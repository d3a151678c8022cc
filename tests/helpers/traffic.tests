// What reached the simulated bridge.
import displaybridge { Bridge, Command, SimulatedBridge, TakenWrite }
import ./pictures { meter }

// This only names the provider's type. Each helper uses the bridge of the test that calls it.
with Bridge = SimulatedBridge.new(meter)

// Runs the work, and returns the commands that it sent.
pub fn commands_during(work: fn()) -> List<Command> {
  earlier = Bridge.send.calls.size
  work()
  Bridge.send.calls[earlier..].map(call => call.args.command)
}

// Runs the work, and returns the writes that the bridge took from it.
pub fn writes_during(work: fn()) -> List<TakenWrite> {
  earlier = Bridge.writes.size
  work()
  copy Bridge.writes[earlier..]
}

// The page, column and length of each write.
pub fn spans_of(writes: [TakenWrite]) -> List<(Int, Int, Int)> {
  writes.map(write => (write.address.page, write.address.column, write.length))
}

pub fn bytes_in(writes: [TakenWrite]) -> Int { writes.sum(write => write.length) }

pub fn expect_wake_before_display_on() {
  expect before Bridge.send(command) {
    command != :display_on or Bridge.send(:wake) returned :accepted
  }
}

// On a bridge that's on, a drawing makes four calls before its first piece, and five for each.
pub const calls_before_pieces = 4
pub const calls_in_piece = 5

// Of its commands, `clear_checksum` comes first, and then each piece's address and write.
pub fn command_of_write(nth: Int) -> Int { 1 + 2 * nth }
