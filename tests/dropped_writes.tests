// Without pieces, a write that's answered as accepted and never arrives.
import displaybridge { Attempts, Bridge, Failure, Mounting, Panel, Region, SimulatedBridge }
import ./helpers/calls { Way, draw }
import ./helpers/links { SwallowedWrite }
import ./helpers/pictures { Areas, block, meter, region_of, speckled, turned, wide_meter, with_lit }

with Bridge = SimulatedBridge.new(wide_meter)

// Drawing this makes the checksum ffffffff, so it can't show whether the old block was darkened.
const moved_block = Region { ..block, x: 0 }

// A panel that has drawn the block, in 8 writes.
fn panel_with_block(attempts: Attempts = 3) -> Panel {
  var panel = Panel.new(wide_meter, attempts)
  panel.show(with_lit([block]))
  panel
}

test "after a dropped write the whole picture is drawn, though the checksum can't tell" {
  var panel = panel_with_block(), link = SwallowedWrite { nth: 2, answer: :accepted }
  var frame = with_lit([moved_block])
  if each(false, true) { frame.set(40, 0) }  // With this, the dropped write isn't the last.
  with Bridge = edit link { panel.show_changes(frame) }
  expect Bridge.screen() == frame
  expect Bridge.writes[8].length == 4 and Bridge.writes[9..] == Bridge.writes[..8]
}

test "in the last attempt, a dropped write fails the call as rejected" {
  var panel = panel_with_block(attempts: 1), link = SwallowedWrite { nth: 2, answer: :accepted }
  with Bridge = edit link {
    expect panel.show_changes(with_lit([moved_block])) fails Failure {
      problem: :rejected,
      mode: some(:asleep),
    }
  }

  expect Bridge.mode == :asleep
}

test "wherever a dropped write comes in any drawing, it uses one attempt, as rejected" (
  areas: Areas,
  choice: u8,
) {
  (way, mounting) = (each(Way.all), each(Mounting.all))
  attempts: Attempts = each(1, 2)

  // Each `show_region` is a drawing of its own.
  used = if way == :show_regions { areas.first_items(1) } else { areas[..] }
  regions = used.map(corners => region_of(corners, meter))
  with Bridge = SimulatedBridge.new(meter) {
    var panel = Panel.new(meter, attempts, mounting: mounting)
    panel.show(speckled(0))
    whole = copy Bridge.writes
    picture = draw(edit panel, way, regions)
    sound = copy Bridge.writes[whole.size..]
    if sound.is_empty() { return }

    panel.show(speckled(0))
    (earlier, at) = (Bridge.writes.size, Int(choice) % sound.size)
    var link = SwallowedWrite { nth: at + 1, answer: :accepted }
    if attempts == 1 {
      with Bridge = edit link {
        expect draw(edit panel, way, regions) fails Failure { problem: :rejected, .. }
      }

      expect Bridge.writes[earlier..] == sound[..at] and Bridge.mode == :asleep
    } else {
      _ = with Bridge = edit link { draw(edit panel, way, regions) }
      expect Bridge.writes[earlier..] == sound[..at] + whole
      expect Bridge.screen() == if mounting == :upright { picture } else { turned(picture) }
    }
  }
}
