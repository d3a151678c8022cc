import displaybridge { Address, Bridge, Failure, Mismatch, Problem, SimulatedBridge }
import sim
import tasks
import ./helpers/links { DelayedLink, GarbledLink }
import ./helpers/panels { running_panel }
import ./helpers/pictures { digit, meter, patched, speckled }
import ./helpers/traffic { commands_during, expect_wake_before_display_on, writes_during }

with Bridge = SimulatedBridge.new(meter)

// A first frame takes 9 commands and 18 bytes of pixels.
const commands_in_first_frame = 9
const bytes_in_frame = 18

test "a corrupted byte is noticed and drawn again" {
  Bridge.corrupt_byte(each(1..=bytes_in_frame), flips: each(0x01, 0x80, 0xff))
  _ = running_panel()
  expect Bridge.screen() == speckled(0) and Bridge.checksum == speckled(0).checksum()
  expect Bridge.send(:clear_checksum).calls.size == 2
}

test "damage that the checksum shows after one write is drawn again, though the next hides it" {
  // Five bytes in a row that are flipped in this way leave a CRC-32 as it was. These begin in one
  // page of 6 bytes and end in the next.
  first = each(0, 6) + each(3..=6)
  flips: List<u8> = [0x41, 0x06, 0x71, 0xdb, 0x01]
  for at, bits in flips { Bridge.corrupt_byte(first + at, flips: bits) }
  var panel = running_panel(attempts: 2)
  taken = copy Bridge.writes
  expect Bridge.screen() == speckled(0)
  whole = writes_during(() => panel.show(speckled(0)))
  expect taken == whole + whole
}

test "a bridge that falls asleep between commands is sent nothing that it would reject" {
  Bridge.fall_asleep_after_command(each(1..=commands_in_first_frame))
  _ = running_panel()
  expect Bridge.screen() == speckled(0) and Bridge.rejected.is_empty()
  expect_wake_before_display_on()
}

test "a bridge that falls asleep as a command arrives rejects just that one" {
  Bridge.fall_asleep_during_command(each(2..=commands_in_first_frame))
  _ = running_panel()
  expect Bridge.screen() == speckled(0) and Bridge.rejected.size == 1
  expect_wake_before_display_on()
}

test "sleep in the middle of a region doesn't lose the rest of the picture" {
  var panel = running_panel()
  Bridge.fall_asleep_after_command(each(1..=5))
  panel.show_region(speckled(1), digit)
  expect Bridge.screen() == patched(speckled(0), speckled(1), digit)
}

test "when the attempts run out the panel is left asleep, and the next call draws what was missed" {
  var panel = running_panel(attempts: 2)
  Bridge.corrupt_byte(1)
  Bridge.corrupt_byte(5)  // The region has 4 bytes, so this is in the second attempt.
  expect panel.show_region(speckled(1), digit) fails Failure {
    problem: :wrong_checksum(_),
    mode: some(:asleep),
  }

  expect Bridge.mode == :asleep

  panel.switch_on()
  expect Bridge.screen() == patched(speckled(0), speckled(1), digit)
}

test "a dead link is reported as an unknown mode, and the picture catches up afterward" {
  var panel = running_panel()
  Bridge.is_connected = false
  expect panel.show(speckled(1)) fails Failure { problem: :no_answer, mode: none }
  expect panel.status() fails Failure { problem: :no_answer, mode: none }
  expect panel.sleep() fails Failure { problem: :no_answer, mode: none }

  Bridge.is_connected = true
  panel.show_region(speckled(2), digit)
  expect Bridge.screen() == patched(speckled(1), speckled(2), digit)
}

test "a bridge that won't obey is reported in the mode that it's in" {
  var panel = running_panel(attempts: 1)
  Bridge.send.answer_next(:rejected)  // The drawing's first command.
  Bridge.send.answer_next(:rejected)  // Switching the display off.
  expect panel.show(speckled(1)) fails Failure { problem: :rejected, mode: some(:on) }
}

test "a command that isn't plainly accepted spoils the attempt" {
  var panel = running_panel(attempts: 1)
  Bridge.send.answer_next(each(:link_down, :timed_out, :malformed))
  expect panel.show(speckled(1)) fails Failure { problem: :no_answer, mode: some(:asleep) }
}

test "a status that isn't plainly answered spoils the attempt" {
  var panel = running_panel(attempts: 1)
  Bridge.status.answer_next(each(:link_down, :timed_out, :malformed))
  expect panel.show(speckled(1)) fails Failure { problem: :no_answer, mode: some(:asleep) }
}

test "a wrong checksum is reported with what was expected and what arrived" {
  var panel = running_panel(attempts: 1), arrived = speckled(1)
  arrived.set(0, 0, not arrived.is_lit(0, 0))
  Bridge.corrupt_byte(1, flips: 0x01)
  expect panel.show(speckled(1)) fails Failure { problem: :wrong_checksum(sums), .. }
    and sums == Mismatch { expected: speckled(1).checksum(), reported: arrived.checksum() }
}

test "pixels aren't written to an address that was damaged on its way" {
  var panel = running_panel()
  var link = GarbledLink { address: Address { page: 0, column: 0, rows: 0xff }, nth: none }
  sent = commands_during(() => {
    with Bridge = edit link {
      expect panel.show_region(speckled(1), digit) fails Failure {
        problem: :wrong_address,
        mode: some(:asleep),
      }
    }
  })

  // The retries draw the whole picture, whose first page does belong in that corner.
  expect sent.all(command => command is not :write([_, _]))
}

test "damage to any one part of an address is noticed, and the picture is drawn again" {
  var panel = running_panel()
  sent = Address { page: 0, column: 1, rows: 0xe0 }
  var link = GarbledLink {
    address: each(
      Address { ..sent, page: 1 },
      Address { ..sent, column: 2 },
      Address { ..sent, rows: 0xff },
    ),
    nth: 1,
  }

  with Bridge = edit link { panel.show_region(speckled(1), digit) }
  expect Bridge.screen() == patched(speckled(0), speckled(1), digit)
  expect Bridge.send(:clear_checksum).calls.size == 3
}

test "a call that's canceled partway still puts the panel to sleep" {
  sim.set_max_delay(0ms)
  var panel = running_panel()
  deadline = 5ms + 10ms * each(0..16)  // The drawing has 7 commands and 9 status reads.
  with Bridge = (DelayedLink { delay: 10ms }) {
    expect tasks.limit_waits(deadline, () => panel.show(speckled(1))) fails Failure {
      problem: :canceled,
      mode: some(:asleep),
    }
  }

  expect Bridge.mode == :asleep and Bridge.rejected.is_empty()
}

test "a call that's canceled isn't retried" {
  var panel = running_panel()
  if each(true, false) {
    Bridge.send.answer_next(:canceled)
  } else {
    Bridge.status.answer_next(:canceled)
  }

  expect panel.show(speckled(1)) fails Failure { problem: :canceled, mode: some(:asleep) }
}

test "a failure says what happened and where the panel was left" {
  expect "{Failure { problem: :unexpected_mode(:awake), mode: :asleep }}"
    == "the bridge was unexpectedly awake, and the panel is now asleep"
  expect "{Failure { problem: :no_answer, mode: none }}"
    == "the bridge didn't answer, and the panel's mode is unknown"
}

test "a wrong checksum is shown beside the right one" {
  expect "{Problem.wrong_checksum(Mismatch { expected: 0xcbf4_3926, reported: 0x1f })}"
    == "the checksum was 0000001f, not cbf43926"
}
