// The sequences of commands that the driver sends. Each one stops at its first problem.
part of displaybridge

table required_mode(command: Command) -> Mode {
  :wake                 => :asleep
  :display_on or :sleep => :awake
  :display_off or :clear_checksum or :set_page(_) or :write(_) => :on
}

fn read_status() -> Status fails Problem {
  match Bridge.status() {
    :ok(status) => status
    :link_down | :timed_out | :malformed | :cut_short(_) => fail :no_answer
    :canceled => fail :canceled
  }
}

// Reads the status, and fails unless the bridge is in this mode.
fn confirm(mode: Mode) -> Status fails Problem {
  status = read_status()
  if status.mode != mode { fail :unexpected_mode(status.mode) }
  status
}

// The checksum wouldn't show that good bytes had gone to the wrong place, so every write waits for
// this. It's also the status that permits the write, which can then be sent by `send_now`.
fn confirm_address(address: Address) fails Problem {
  if confirm(:on).address != address { fail :wrong_address }
}

// The bridge can fall asleep by itself, so its mode is read for each command and never remembered.
fn send(command: Command) fails Problem {
  _ = confirm(required_mode(command))
  send_now(command)
}

// Sends a command that the status which has just been read permits.
fn send_now(command: Command) fails Problem {
  match Bridge.send(command) {
    :accepted => {}
    :rejected => fail :rejected
    :link_down | :timed_out | :malformed | :cut_short(_) => fail :no_answer
    :canceled => fail :canceled
  }
}

fn power_up(from: Mode) fails Problem {
  if from == :asleep { send(:wake) }
  if from != :on { send(:display_on) }
}

// Each status both confirms one step and chooses the next, since there's no time for a second.
fn power_down() fails Problem {
  claim is_only_powering_down() and fits_in_cleanup()
  claim if fails { is_unanswered_or_disobeyed() }

  var mode = read_status().mode
  if mode == :on {
    send_now(:display_off)
    mode = read_status().mode
  }

  if mode == :awake {
    send_now(:sleep)
    mode = read_status().mode
  }

  if mode != :asleep { fail :unexpected_mode(mode) }
}

// Sends the writes to a bridge that's on, and checks that they arrived intact.
fn transfer(writes: [PageWrite]) fails Problem {
  claim if succeeds { has_delivered_whole(writes) and is_undisturbed_whole(writes) }

  // It neither goes on nor succeeds until the bridge has shown that it took the last write.
  claim before Bridge.send(_) { is_last_write_taken() }
  claim if succeeds { is_last_write_taken() }

  // The checksum has to be right after every write, since later damage can hide earlier damage.
  claim if succeeds { has_matched_after_each(writes) }

  // Pixels are only called damaged if all were sent, and one of those checksums was wrong.
  claim if fails :wrong_checksum(_) {
    is_undisturbed_whole(writes) and not has_matched_after_each(writes)
  }

  // Each status both confirms one write and permits the next address.
  send(:clear_checksum)
  var expected: u32 = 0, mismatch = mismatch_in(confirm(:on), expected)
  for at, write in writes {
    invariant expected == expected_checksum(writes[..at])
    invariant Bridge.status.calls.size == 2 + 2 * at
    invariant (mismatch is none) == has_matched_after_each(writes[..at])
    invariant mismatch is not none or has_reported(expected)

    proof crc.crc32_of_concatenation(0, pages.bytes_of(writes[..at]), write.bytes)
    send_now(:set_page(write.address))
    confirm_address(write.address)
    send_now(:write(write.bytes))
    status = confirm(:on)

    // The checksum can't show that a write is missing, since some bytes leave it as it was.
    if status.address is not none { fail :rejected }
    expected = crc.crc32(expected, write.bytes)
    mismatch = mismatch_in(status, expected) else mismatch
  }

  if mismatch is some(latest) { fail :wrong_checksum(latest) }
}

fn mismatch_in(status: Status, expected: u32) -> Mismatch? {
  if status.checksum == expected { none } else { Mismatch { expected, reported: status.checksum } }
}
