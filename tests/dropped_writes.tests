// Without pieces, a write that's answered as accepted and never arrives.
import displaybridge { Attempts, Bridge, Failure, Mounting, SimulatedBridge }
import ./helpers/calls { each_drawing, perform_all, picture_after }
import ./helpers/links { SwallowedWrite }
import ./helpers/panels { panel_showing, seen }
import ./helpers/pictures { Areas, block, corner_block, meter, speckled, wide_meter, with_lit }
import ./helpers/traffic { writes_during }

with Bridge = SimulatedBridge.new(wide_meter)

// Drawing the moved block makes the checksum ffffffff, so it can't show whether the old block was
// darkened.
test "after a dropped write the whole picture is drawn, though the checksum can't tell" {
  var panel = panel_showing(with_lit([block])), link = SwallowedWrite { nth: 2, answer: :accepted }
  var frame = with_lit([corner_block])
  if each(false, true) { frame.set(40, 0) }  // With this, the dropped write isn't the last.
  whole = copy Bridge.writes
  taken = writes_during(() => with Bridge = edit link { panel.show_changes(frame) })
  expect Bridge.screen() == frame and taken[0].length == 4 and taken[1..] == whole
}

test "in the last attempt, a dropped write fails the call as rejected" {
  var panel = panel_showing(with_lit([block]), attempts: 1)
  var link = SwallowedWrite { nth: 2, answer: :accepted }
  with Bridge = edit link {
    expect panel.show_changes(with_lit([corner_block])) fails Failure {
      problem: :rejected,
      mode: some(:asleep),
    }
  }

  expect Bridge.mode == :asleep
}

test "wherever a dropped write comes in any drawing, it uses one attempt, as rejected" (
  areas: Areas,
  choice: u8,
) {
  var calls = each_drawing(areas)
  mounting = each(Mounting.all)
  attempts: Attempts = each(1, 2)

  // Each `show_region` is a drawing of its own.
  if calls is [:show_region(_), ..] { calls.truncate(1) }
  with Bridge = SimulatedBridge.new(meter) {
    var panel = panel_showing(speckled(0), attempts, mounting: mounting)
    whole = copy Bridge.writes
    picture = picture_after(calls, panel.picture)
    sound = writes_during(() => perform_all(calls, edit panel))
    if sound.is_empty() { return }

    panel.show(speckled(0))
    at = Int(choice) % sound.size
    var link = SwallowedWrite { nth: at + 1, answer: :accepted }
    if attempts == 1 {
      taken = writes_during(() => {
        with Bridge = edit link {
          expect perform_all(calls, edit panel) fails Failure { problem: :rejected, .. }
        }
      })

      expect taken == sound[..at] and Bridge.mode == :asleep
    } else {
      taken = writes_during(() => with Bridge = edit link { perform_all(calls, edit panel) })
      expect taken == sound[..at] + whole
      expect seen(mounting) == picture
    }
  }
}
