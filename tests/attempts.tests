// Each call, each piece and the shutdown after a failure get exactly the panel's number of
// attempts.
import displaybridge { Attempts, Bridge, Failure, Length, Mode, Panel, SimulatedBridge }
import ./helpers/calls { each_call, perform }
import ./helpers/links { Loss, LossyLink }
import ./helpers/panels { dark_panel, running_panel }
import ./helpers/pictures { digit, meter, patched, speckled, top_line, wide_meter, with_lit }
import ./helpers/traffic { bytes_in, spans_of, writes_during }

with Bridge = SimulatedBridge.new(meter)

// Every attempt begins by reading the status, so each of these spoils one.
fn lose_statuses(count: Int) {
  for _ in 0..count { Bridge.status.answer_next(:link_down) }
}

test "a call succeeds on its last attempt" {
  attempts: Attempts = each(1, 2, 5)
  var panel = running_panel(attempts, longest_write: each<Length?>(none, 4))
  lose_statuses(attempts - 1)
  call = each_call()
  perform(call, edit panel)
  expect Bridge.mode == if call == :sleep { :asleep } else { :on }
}

test "a call gives up after its last attempt, and the shutdown then gets as many" {
  attempts: Attempts = each(1, 2, 5)
  var panel = running_panel(attempts, longest_write: each<Length?>(none, 4))
  lose_statuses(attempts + each(0, attempts - 1))
  expect perform(each_call(), edit panel) fails Failure { problem: :no_answer, mode: some(:asleep) }

  expect Bridge.mode == :asleep
}

test "after a shutdown that fails, the mode is asked for once for each attempt" {
  attempts: Attempts = each(1, 2, 5)
  var panel = running_panel(attempts)
  (unanswered, mode) = each<(Int, Mode?)>((0, :on), (attempts - 1, :on), (attempts, none))
  lose_statuses(2 * attempts + unanswered)
  expect perform(each_call(), edit panel) fails Failure(failure) and failure.mode == mode
}

test "a panel gets three attempts unless it's given a number" {
  var panel = Panel.new(meter)
  lose_statuses(2)
  panel.switch_on()
  lose_statuses(3)
  expect panel.switch_on() fails Failure { problem: :no_answer, mode: some(:asleep) }
}

// Going from on to asleep takes two commands and three status reads.
const calls_in_shutdown = 5

test "a half-drawn picture isn't left showing, whichever call of the shutdown is lost" {
  var panel = running_panel(attempts: 2), link = LossyLink.new()

  // The 7th call of an attempt writes the first page, and then the 8th spoils the attempt.
  link.lose(8, :request)
  link.lose(16, :request)
  link.lose(16 + each(1..=calls_in_shutdown), each(Loss.all))
  with Bridge = edit link {
    expect panel.show(speckled(1)) fails Failure { problem: :no_answer, mode: some(:asleep) }
  }

  expect Bridge.mode == :asleep and Bridge.rejected.is_empty()
}

test "sleep gets past any one lost call" {
  var panel = running_panel(attempts: 2), link = LossyLink.new()
  link.lose(each(1..=calls_in_shutdown), each(Loss.all))
  with Bridge = edit link { panel.sleep() }
  expect Bridge.mode == :asleep and Bridge.rejected.is_empty()
}

test "when the attempts run out the panel is left asleep, and the next call draws what was missed" {
  var panel = running_panel(attempts: 2)
  Bridge.corrupt_byte(1)
  Bridge.corrupt_byte(5)  // The region has 4 bytes, so this is in the second attempt.
  expect panel.show_region(speckled(1), digit) fails Failure {
    problem: :wrong_checksum(_),
    mode: some(:asleep),
  }

  expect Bridge.mode == :asleep

  panel.switch_on()
  expect Bridge.screen() == patched(speckled(0), speckled(1), digit)
}

test "a piece that uses all of its attempts ends the call"
    with Bridge = SimulatedBridge.new(wide_meter) {
  var panel = Panel.new(wide_meter, longest_write: 32)
  frame = speckled(1, wide_meter)
  for nth in [33, 65, 97] { Bridge.corrupt_byte(nth) }
  expect panel.show(frame) fails Failure { problem: :wrong_checksum(_), mode: some(:asleep) }
  expect bytes_in(Bridge.writes) == 128 and Bridge.mode == :asleep

  taken = writes_during(() => panel.show_changes(frame))
  expect bytes_in(taken) == 1024 and Bridge.screen() == frame
}

test "troubles of different kinds share a piece's attempts, and the last one is named"
    with Bridge = SimulatedBridge.new(wide_meter) {
  attempts: Attempts = each(2, 3, 4)
  var panel = dark_panel(attempts, longest_write: 32)

  // The address is lost. Then the write is damaged, and its answer is lost before that's found.
  Bridge.lose_command(2)
  Bridge.lose_answer(4)
  Bridge.corrupt_byte(1)
  if attempts == 4 {
    taken = writes_during(() => panel.show_changes(with_lit([top_line])))
    expect spans_of(taken) == [(0, 0, 32), (0, 0, 32), (0, 32, 32), (0, 64, 32), (0, 96, 32)]
    expect Bridge.screen() == with_lit([top_line])
  } else {
    taken = writes_during(() => {
      expect panel.show_changes(with_lit([top_line])) fails Failure { problem, mode: some(:asleep) }
        and if attempts == 2 { problem is :no_answer } else { problem is :wrong_checksum(_) }
    })

    expect bytes_in(taken) == 32
  }
}
