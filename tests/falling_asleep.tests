// A bridge that falls asleep by itself in the middle of a drawing.
import displaybridge { Attempts, Bridge, Failure, SimulatedBridge }
import ./helpers/panels { dark_panel, running_panel }
import ./helpers/pictures { digit, meter, patched, speckled, top_line, wide_meter, with_lit }
import ./helpers/traffic { bytes_in, command_of_write, expect_wake_before_display_on }
import ./helpers/traffic { writes_during }

with Bridge = SimulatedBridge.new(meter)

const commands_in_first_frame = 9

test "a bridge that falls asleep between commands is sent nothing that it would reject" {
  Bridge.fall_asleep_after_command(each(1..=commands_in_first_frame))
  _ = running_panel()
  expect Bridge.screen() == speckled(0) and Bridge.rejected.is_empty()
  expect_wake_before_display_on()
}

test "a bridge that falls asleep as a command arrives rejects just that one" {
  Bridge.fall_asleep_during_command(each(2..=commands_in_first_frame))
  _ = running_panel()
  expect Bridge.screen() == speckled(0) and Bridge.rejected.size == 1
  expect_wake_before_display_on()
}

test "sleep in the middle of a region doesn't lose the rest of the picture" {
  var panel = running_panel()
  Bridge.fall_asleep_after_command(each(1..=5))
  panel.show_region(speckled(1), digit)
  expect Bridge.screen() == patched(speckled(0), speckled(1), digit)
}

test "a bridge that falls asleep after a piece gets the whole picture"
    with Bridge = SimulatedBridge.new(wide_meter) {
  var panel = dark_panel(longest_write: 32)
  Bridge.fall_asleep_after_command(command_of_write(1))
  taken = writes_during(() => panel.show_changes(with_lit([top_line])))
  expect bytes_in(taken) == 1056 and Bridge.screen() == with_lit([top_line])
}

test "with pieces, each sleep uses one of the call's attempts"
    with Bridge = SimulatedBridge.new(wide_meter) {
  attempts: Attempts = each(1, 2, 3)
  var panel = dark_panel(attempts, longest_write: 32)

  // Each redraw wakes the bridge and switches it on, and then gets as far as its first write.
  for nth in 0..attempts {
    Bridge.fall_asleep_after_command(command_of_write(1) + 5 * nth)
  }

  taken = writes_during(() => {
    expect panel.show_changes(with_lit([top_line])) fails Failure {
      problem: :unexpected_mode(:asleep),
      mode: some(:asleep),
    }
  })

  expect taken.size == attempts and Bridge.rejected.is_empty()
}

test "a command that's rejected for sleep starts the call over, even in a piece's last attempt"
    with Bridge = SimulatedBridge.new(wide_meter) {
  var panel = dark_panel(attempts: 2, longest_write: 32)
  Bridge.corrupt_byte(1)
  Bridge.fall_asleep_during_command(command_of_write(1) + each(1, 2))
  panel.show_changes(with_lit([top_line]))
  expect Bridge.screen() == with_lit([top_line]) and Bridge.rejected.size == 1
}
