// Without pieces, a write that's answered as accepted and never arrives.
import displaybridge { Attempts, Bridge, Failure, Mounting, SimulatedBridge }
import ./helpers/calls { Way, draw }
import ./helpers/links { SwallowedWrite }
import ./helpers/panels { panel_showing, seen }
import ./helpers/pictures { Areas, block, corner_block, meter, region_of, speckled, wide_meter }
import ./helpers/pictures { with_lit }

with Bridge = SimulatedBridge.new(wide_meter)

// Drawing the moved block makes the checksum ffffffff, so it can't show whether the old block was
// darkened.
test "after a dropped write the whole picture is drawn, though the checksum can't tell" {
  var panel = panel_showing(with_lit([block])), link = SwallowedWrite { nth: 2, answer: :accepted }
  var frame = with_lit([corner_block])
  if each(false, true) { frame.set(40, 0) }  // With this, the dropped write isn't the last.
  with Bridge = edit link { panel.show_changes(frame) }
  expect Bridge.screen() == frame
  expect Bridge.writes[8].length == 4 and Bridge.writes[9..] == Bridge.writes[..8]
}

test "in the last attempt, a dropped write fails the call as rejected" {
  var panel = panel_showing(with_lit([block]), attempts: 1)
  var link = SwallowedWrite { nth: 2, answer: :accepted }
  with Bridge = edit link {
    expect panel.show_changes(with_lit([corner_block])) fails Failure {
      problem: :rejected,
      mode: some(:asleep),
    }
  }

  expect Bridge.mode == :asleep
}

test "wherever a dropped write comes in any drawing, it uses one attempt, as rejected" (
  areas: Areas,
  choice: u8,
) {
  (way, mounting) = (each(Way.all), each(Mounting.all))
  attempts: Attempts = each(1, 2)

  // Each `show_region` is a drawing of its own.
  used = if way == :show_regions { areas.first_items(1) } else { areas[..] }
  regions = used.map(corners => region_of(corners, meter))
  with Bridge = SimulatedBridge.new(meter) {
    var panel = panel_showing(speckled(0), attempts, mounting: mounting)
    whole = copy Bridge.writes
    picture = draw(edit panel, way, regions)
    sound = copy Bridge.writes[whole.size..]
    if sound.is_empty() { return }

    panel.show(speckled(0))
    (earlier, at) = (Bridge.writes.size, Int(choice) % sound.size)
    var link = SwallowedWrite { nth: at + 1, answer: :accepted }
    if attempts == 1 {
      with Bridge = edit link {
        expect draw(edit panel, way, regions) fails Failure { problem: :rejected, .. }
      }

      expect Bridge.writes[earlier..] == sound[..at] and Bridge.mode == :asleep
    } else {
      _ = with Bridge = edit link { draw(edit panel, way, regions) }
      expect Bridge.writes[earlier..] == sound[..at] + whole
      expect seen(mounting) == picture
    }
  }
}
