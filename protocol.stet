// The sequences of commands that the driver sends. Each one stops at its first problem.
part of displaybridge

table required_mode(command: Command) -> Mode {
  :wake                 => :asleep
  :display_on or :sleep => :awake
  :display_off or :clear_checksum or :set_page(_) or :write(_) => :on
}

fn read_status() -> Status fails Problem {
  match Bridge.status() {
    :ok(status) => status
    :link_down | :timed_out | :malformed | :cut_short(_) => fail :no_answer
    :canceled => fail :canceled
  }
}

// Reads the status, and fails unless the bridge is in this mode.
fn confirm(mode: Mode) -> Status fails Problem {
  status = read_status()
  if status.mode != mode { fail :unexpected_mode(status.mode) }
  status
}

// Every command goes through here. The bridge can fall asleep by itself, so its mode is read each
// time and never remembered.
fn send(command: Command) fails Problem {
  _ = confirm(required_mode(command))
  match Bridge.send(command) {
    :accepted => {}
    :rejected => fail :rejected
    :link_down | :timed_out | :malformed | :cut_short(_) => fail :no_answer
    :canceled => fail :canceled
  }
}

fn power_up(from: Mode) fails Problem {
  if from == :asleep { send(:wake) }
  if from != :on { send(:display_on) }
}

fn power_down() fails Problem {
  from = read_status().mode
  if from == :on { send(:display_off) }
  if from != :asleep { send(:sleep) }
  _ = confirm(:asleep)
}
