// Each call, and the shutdown after it fails, gets exactly the panel's number of attempts.
import displaybridge { Attempts, Bridge, Failure, Length, Mode, Panel, SimulatedBridge }
import ./helpers/calls { each_call, perform }
import ./helpers/links { Loss, LossyLink }
import ./helpers/panels { running_panel }
import ./helpers/pictures { meter, speckled }

with Bridge = SimulatedBridge.new(meter)

// Every attempt begins by reading the status, so each of these spoils one.
fn lose_statuses(count: Int) {
  for _ in 0..count { Bridge.status.answer_next(:link_down) }
}

test "a call succeeds on its last attempt" {
  attempts: Attempts = each(1, 2, 5)
  var panel = running_panel(attempts, longest_write: each<Length?>(none, 4))
  lose_statuses(attempts - 1)
  call = each_call()
  perform(call, edit panel)
  expect Bridge.mode == if call == :sleep { :asleep } else { :on }
}

test "a call gives up after its last attempt, and the shutdown then gets as many" {
  attempts: Attempts = each(1, 2, 5)
  var panel = running_panel(attempts, longest_write: each<Length?>(none, 4))
  lose_statuses(attempts + each(0, attempts - 1))
  expect perform(each_call(), edit panel) fails Failure { problem: :no_answer, mode: some(:asleep) }

  expect Bridge.mode == :asleep
}

test "after a shutdown that fails, the mode is asked for as many times" {
  attempts: Attempts = each(1, 2, 5)
  var panel = running_panel(attempts)
  (unanswered, mode) = each<(Int, Mode?)>((0, :on), (attempts - 1, :on), (attempts, none))
  lose_statuses(2 * attempts + unanswered)
  expect perform(each_call(), edit panel) fails Failure(failure) and failure.mode == mode
}

test "a panel gets three attempts unless it's given a number" {
  var panel = Panel.new(meter)
  lose_statuses(2)
  panel.switch_on()
  lose_statuses(3)
  expect panel.switch_on() fails Failure { problem: :no_answer, mode: some(:asleep) }
}

// Going from on to asleep takes two commands and three status reads.
const calls_in_shutdown = 5

test "a half-drawn picture isn't left showing, whichever call of the shutdown is lost" {
  var panel = running_panel(attempts: 2), link = LossyLink.new()

  // The 7th call of an attempt writes the first page, and then the 8th spoils the attempt.
  link.lose(8, :request)
  link.lose(16, :request)
  link.lose(16 + each(1..=calls_in_shutdown), each(Loss.all))
  with Bridge = edit link {
    expect panel.show(speckled(1)) fails Failure { problem: :no_answer, mode: some(:asleep) }
  }

  expect Bridge.mode == :asleep and Bridge.rejected.is_empty()
}

test "sleep gets past any one lost call" {
  var panel = running_panel(attempts: 2), link = LossyLink.new()
  link.lose(each(1..=calls_in_shutdown), each(Loss.all))
  with Bridge = edit link { panel.sleep() }
  expect Bridge.mode == :asleep and Bridge.rejected.is_empty()
}
