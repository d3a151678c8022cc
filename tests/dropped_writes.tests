// Without pieces, a write that's answered as accepted and never arrives.
import displaybridge { Attempts, Bridge, Failure, Panel, Region, SimulatedBridge }
import ./helpers { SwallowedWrite, block, wide_meter, with_lit }

with Bridge = SimulatedBridge.new(wide_meter)

// Drawing this makes the checksum ffffffff, so it can't show whether the old block was darkened.
const moved_block = Region { ..block, x: 0 }

// A panel that has drawn the block, in 8 writes.
fn panel_with_block(attempts: Attempts = 3) -> Panel {
  var panel = Panel.new(wide_meter, attempts)
  panel.show(with_lit([block]))
  panel
}

test "after a dropped write the whole picture is drawn, though the checksum can't tell" {
  var panel = panel_with_block(), link = SwallowedWrite { nth: 2, answer: :accepted }
  var frame = with_lit([moved_block])
  if each(false, true) { frame.set(40, 0) }  // With this, the dropped write isn't the last.
  with Bridge = edit link { panel.show_changes(frame) }
  expect Bridge.screen() == frame
  expect Bridge.writes[8].length == 4 and Bridge.writes[9..] == Bridge.writes[..8]
}

test "in the last attempt, a dropped write fails the call as rejected" {
  var panel = panel_with_block(attempts: 1), link = SwallowedWrite { nth: 2, answer: :accepted }
  with Bridge = edit link {
    expect panel.show_changes(with_lit([moved_block])) fails Failure {
      problem: :rejected,
      mode: some(:asleep),
    }
  }

  expect Bridge.mode == :asleep
}
