// Commands that the bridge rejects while it's on.
import displaybridge { Attempts, Bridge, Failure, Panel, SimulatedBridge }
import ./helpers/links { ForgetfulLink, LossyLink }
import ./helpers/panels { dark_panel, running_panel }
import ./helpers/pictures { corner_block, meter, speckled, top_line, wide_meter, with_lit }
import ./helpers/traffic { calls_before_pieces, calls_in_piece }

with Bridge = SimulatedBridge.new(wide_meter)

test "a bridge that won't obey is reported in the mode that it's in"
    with Bridge = SimulatedBridge.new(meter) {
  var panel = running_panel(attempts: 1)
  Bridge.send.answer_next(:rejected)  // The drawing's first command.
  Bridge.send.answer_next(:rejected)  // Switching the display off.
  expect panel.show(speckled(1)) fails Failure { problem: :rejected, mode: some(:on) }
}

test "a rejected piece is tried as often as the panel says, and the call doesn't start over" {
  attempts: Attempts = each(1, 2, 5)
  var panel = Panel.new(wide_meter, attempts, longest_write: 32)
  Bridge.longest_write = 31
  expect panel.show(with_lit([top_line])) fails Failure { problem: :rejected, mode: some(:asleep) }
  expect Bridge.rejected.size == attempts and Bridge.send(:clear_checksum).calls.size == 1
}

test "a rejected piece is sent again, even if its address is gone and the checksum fits" {
  var panel = dark_panel(attempts: 2, longest_write: 32), link = ForgetfulLink { nth: 2 }
  panel.show(speckled(1, wide_meter))
  frame = with_lit([corner_block])
  with Bridge = edit link { panel.show(frame) }
  expect Bridge.screen() == frame
}

test "a piece's last rejection ends the call, even if the status after it is lost" {
  var panel = dark_panel(attempts: 2, longest_write: 32), link = LossyLink.new()
  Bridge.longest_write = 31
  link.lose(calls_before_pieces + 2 * (calls_in_piece - 1) + 1, :request)
  with Bridge = edit link {
    expect panel.show(with_lit([top_line])) fails Failure {
      problem: :rejected,
      mode: some(:asleep),
    }
  }

  expect Bridge.rejected.size == 2
}
