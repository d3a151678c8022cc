// Commands and status reads that get no answer.
import displaybridge { Bridge, Failure, SimulatedBridge }
import ./helpers/links { Loss, LossyLink }
import ./helpers/panels { dark_panel, running_panel }
import ./helpers/pictures { digit, meter, patched, speckled, top_line, wide_meter, with_lit }
import ./helpers/traffic { bytes_in, calls_before_pieces, calls_in_piece, spans_of, writes_during }

with Bridge = SimulatedBridge.new(meter)

test "a dead link is reported as an unknown mode, and the picture catches up afterward" {
  var panel = running_panel()
  Bridge.is_connected = false
  expect panel.show(speckled(1)) fails Failure { problem: :no_answer, mode: none }
  expect panel.status() fails Failure { problem: :no_answer, mode: none }
  expect panel.sleep() fails Failure { problem: :no_answer, mode: none }

  Bridge.is_connected = true
  panel.show_region(speckled(2), digit)
  expect Bridge.screen() == patched(speckled(1), speckled(2), digit)
}

test "a command that isn't plainly accepted spoils the attempt" {
  var panel = running_panel(attempts: 1)
  Bridge.send.answer_next(each(:link_down, :timed_out, :malformed))
  expect panel.show(speckled(1)) fails Failure { problem: :no_answer, mode: some(:asleep) }
}

test "a status that isn't plainly answered spoils the attempt" {
  var panel = running_panel(attempts: 1)
  Bridge.status.answer_next(each(:link_down, :timed_out, :malformed))
  expect panel.show(speckled(1)) fails Failure { problem: :no_answer, mode: some(:asleep) }
}

test "any lost call in each piece costs no bytes, and leaves the checksum as it would be"
    with Bridge = SimulatedBridge.new(wide_meter) {
  var panel = dark_panel(attempts: 2, longest_write: 32), link = LossyLink.new()
  whole = copy Bridge.writes
  (nth, loss) = (each(1..=calls_in_piece), each(Loss.all))
  link.lose(calls_before_pieces + nth, loss)
  link.lose(calls_before_pieces + 30 + nth, loss)
  frame = speckled(1, wide_meter)
  taken = writes_during(() => with Bridge = edit link { panel.show(frame) })
  expect taken == whole
  expect Bridge.screen() == frame and Bridge.checksum == frame.checksum()
}

test "with pieces, a lost call in a change doesn't cost the rest of its page"
    with Bridge = SimulatedBridge.new(wide_meter) {
  var panel = dark_panel(attempts: 2, longest_write: 32), link = LossyLink.new()
  link.lose(calls_before_pieces + each(1..=2 * calls_in_piece), each(Loss.all))
  taken = writes_during(() => with Bridge = edit link { panel.show_changes(with_lit([top_line])) })
  expect spans_of(taken) == [(0, 0, 32), (0, 32, 32)]
}

test "a lost call before the first piece uses one of the call's attempts"
    with Bridge = SimulatedBridge.new(wide_meter) {
  var panel = dark_panel(attempts: 2, longest_write: 32), link = LossyLink.new()
  link.lose(each(1..=calls_before_pieces), each(Loss.all))
  Bridge.corrupt_byte(1)  // The piece still has both of its own.
  taken = writes_during(() => with Bridge = edit link { panel.show_changes(with_lit([top_line])) })
  expect bytes_in(taken) == 32 + 1024 and Bridge.screen() == with_lit([top_line])
}
