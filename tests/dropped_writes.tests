// Writes that never arrive. The checksum can't always show that, but the unused address does.
import displaybridge { Attempts, Bridge, Failure, Mounting, SimulatedBridge }
import ./helpers/calls { each_drawing, perform_all, picture_after }
import ./helpers/faults { lose_command }
import ./helpers/links { Loss, SwallowedWrite }
import ./helpers/panels { dark_panel, panel_showing, seen }
import ./helpers/pictures { Areas, block, corner_block, meter, speckled, wide_meter, with_lit }
import ./helpers/traffic { bytes_in, command_of_write, writes_during }

with Bridge = SimulatedBridge.new(wide_meter)

// Drawing the moved block makes the checksum ffffffff, so it can't show whether the old block was
// darkened.
test "after a dropped write the whole picture is drawn, though the checksum can't tell" {
  var panel = panel_showing(with_lit([block])), link = SwallowedWrite { nth: 2, answer: :accepted }
  var frame = with_lit([corner_block])
  if each(false, true) { frame.set(40, 0) }  // With this, the dropped write isn't the last.
  whole = copy Bridge.writes
  taken = writes_during(() => with Bridge = edit link { panel.show_changes(frame) })
  expect Bridge.screen() == frame and taken[0].length == 4 and taken[1..] == whole
}

test "in the last attempt, a dropped write fails the call as rejected" {
  var panel = panel_showing(with_lit([block]), attempts: 1)
  var link = SwallowedWrite { nth: 2, answer: :accepted }
  with Bridge = edit link {
    expect panel.show_changes(with_lit([corner_block])) fails Failure {
      problem: :rejected,
      mode: some(:asleep),
    }
  }

  expect Bridge.mode == :asleep
}

test "wherever a dropped write comes in any drawing, it uses one attempt, as rejected" (
  areas: Areas,
  choice: u8,
) {
  var calls = each_drawing(areas)
  mounting = each(Mounting.all)
  attempts: Attempts = each(1, 2)

  // Each `show_region` is a drawing of its own.
  if calls is [:show_region(_), ..] { calls.truncate(1) }
  with Bridge = SimulatedBridge.new(meter) {
    var panel = panel_showing(speckled(0), attempts, mounting: mounting)
    whole = copy Bridge.writes
    picture = picture_after(calls, panel.picture)
    sound = writes_during(() => perform_all(calls, edit panel))
    if sound.is_empty() { return }

    panel.show(speckled(0))
    at = Int(choice) % sound.size
    var link = SwallowedWrite { nth: at + 1, answer: :accepted }
    if attempts == 1 {
      taken = writes_during(() => {
        with Bridge = edit link {
          expect perform_all(calls, edit panel) fails Failure { problem: :rejected, .. }
        }
      })

      expect taken == sound[..at] and Bridge.mode == :asleep
    } else {
      taken = writes_during(() => with Bridge = edit link { perform_all(calls, edit panel) })
      expect taken == sound[..at] + whole
      expect seen(mounting) == picture
    }
  }
}

test "a piece that never arrived is sent again, whatever was answered" {
  var panel = dark_panel(attempts: 2, longest_write: 32)
  whole = copy Bridge.writes
  panel.show(speckled(1, wide_meter))
  frame = with_lit([corner_block])
  var link = SwallowedWrite {
    nth: each(1, 2, 32),
    answer: each(:accepted, :rejected, :timed_out, :malformed, :cut_short(:accepted)),
  }

  taken = writes_during(() => with Bridge = edit link { panel.show(frame) })
  expect taken == whole and Bridge.screen() == frame
}

test "a lost piece is sent again just if it didn't arrive, though the checksum can't tell" {
  var panel = panel_showing(with_lit([wide_meter.whole()]), longest_write: 32)
  whole = copy Bridge.writes
  frame = with_lit([corner_block])
  lose_command(command_of_write(3), each(Loss.all))
  taken = writes_during(() => panel.show(frame))
  expect taken == whole and bytes_in(taken) == 1024
  expect Bridge.checksum == 0xffff_ffff and frame.checksum() == 0xffff_ffff
  expect Bridge.screen() == frame
}
