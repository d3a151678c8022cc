// The faults that a test can generate, with each kind described once. A test takes a list of each
// type that it needs. Picking kinds out of one variant with a `where` would generate far fewer.
import displaybridge { Bridge, SimulatedBridge }
import ./links { Loss }
import ./pictures { meter }

// This only names the provider's type. Each helper uses the bridge of the test that calls it.
with Bridge = SimulatedBridge.new(meter)

// These count from when the fault is planned, and are small so that it comes during the test.
pub type NthByte = Int where 1 <= it <= 24
pub type NthCommand = Int where 1 <= it <= 20

// What goes wrong at the bridge.
pub type Fault =
  | damaged_byte(NthByte)
  | sleep_now
  | sleep_after(NthCommand)
  | sleep_during(NthCommand)
  | disconnect

pub fn inject(fault: Fault) {
  match fault {
    :damaged_byte(nth) => Bridge.corrupt_byte(nth)
    :sleep_now => Bridge.fall_asleep()
    :sleep_after(nth) => Bridge.fall_asleep_after_command(nth)
    :sleep_during(nth) => Bridge.fall_asleep_during_command(nth)
    :disconnect => Bridge.is_connected = false
  }
}

// A call for a `LossyLink` to lose, or a command for `lose_command`.
pub data LostCall { nth: Int where 1 <= it <= 100, loss: Loss }

pub fn lose_command(nth: Int, loss: Loss) {
  match loss {
    :request => Bridge.lose_command(nth)
    :reply => Bridge.lose_answer(nth)
  }
}

// Bytes for a `NoisyLink` to add to the nth write.
pub data Noise {
  nth: Int where 1 <= it <= 8,
  after: Int where 0 <= it <= 8,
  bytes: List<u8> where 1 <= it.size <= 12,
}
