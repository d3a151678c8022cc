// Calls whose task is canceled, or whose deadline passes.
import displaybridge { Bridge, Failure, Length, Panel, SimulatedBridge }
import sim
import tasks
import ./helpers/calls { Call, each_call, perform }
import ./helpers/links { DelayedLink, Loss, LossyLink }
import ./helpers/panels { dark_panel, running_panel }
import ./helpers/pictures { meter, speckled, top_line, wide_meter, with_lit }
import ./helpers/traffic { calls_before_pieces, calls_in_piece, writes_during }

with Bridge = SimulatedBridge.new(meter)

test "a call that's canceled partway still puts the panel to sleep" {
  sim.set_max_delay(0ms)
  var panel = running_panel()
  deadline = 5ms + 10ms * each(0..16)  // The drawing has 7 commands and 9 status reads.
  with Bridge = (DelayedLink { delay: 10ms }) {
    expect tasks.limit_waits(deadline, () => panel.show(speckled(1))) fails Failure {
      problem: :canceled,
      mode: some(:asleep),
    }
  }

  expect Bridge.mode == :asleep and Bridge.rejected.is_empty()
}

test "a call that's canceled isn't retried" {
  var panel = running_panel()
  if each(true, false) {
    Bridge.send.answer_next(:canceled)
  } else {
    Bridge.status.answer_next(:canceled)
  }

  expect panel.show(speckled(1)) fails Failure { problem: :canceled, mode: some(:asleep) }
}

test "a canceled piece isn't retried" with Bridge = SimulatedBridge.new(wide_meter) {
  var panel = dark_panel(longest_write: 32)
  panel.switch_on()  // This leaves the checksum cleared, so the next command can be skipped.
  Bridge.send.answer_next(:accepted)
  Bridge.send.answer_next(:canceled)
  taken = writes_during(() => {
    expect panel.show(with_lit([top_line])) fails Failure {
      problem: :canceled,
      mode: some(:asleep),
    }
  })

  expect taken.is_empty() and Bridge.mode == :asleep
}

test "a deadline in any call of a piece ends the drawing, and leaves the panel asleep"
    with Bridge = SimulatedBridge.new(wide_meter) {
  sim.set_max_delay(0ms)
  var panel = dark_panel(longest_write: 32)
  deadline = 5ms + 10ms * (calls_before_pieces + each(0..calls_in_piece))
  taken = writes_during(() => {
    with Bridge = (DelayedLink { delay: 10ms }) {
      expect tasks.limit_waits(deadline, () => panel.show(with_lit([top_line]))) fails Failure {
        problem: :canceled,
        mode: some(:asleep),
      }
    }
  })

  expect taken.size <= 1 and Bridge.mode == :asleep
}

// After a cancel, Stet allows the shutdown 5 seconds, and the port allows each call one.
const slowest_link = DelayedLink { delay: 990ms }

// On that link, this is in a drawing's 8th call, just after it has written its first page.
const half_drawn = 7500ms

test "a cancel on the slowest link leaves the panel known to be asleep" {
  sim.set_max_delay(0ms)
  var panel = running_panel()
  with Bridge = slowest_link {
    expect tasks.limit_waits(half_drawn, () => panel.show(speckled(1))) fails Failure {
      problem: :canceled,
      mode: some(:asleep),
    }
  }

  expect Bridge.mode == :asleep
}

test "a cancel on the slowest link hides a half-drawn picture, even if a call is then lost" {
  sim.set_max_delay(0ms)
  var panel = running_panel(), link = LossyLink.new()
  link.lose(7 + each(1..=5), :request)  // Only 7 of the drawing's calls get as far as this link.
  with Bridge = edit link {
    with Bridge = slowest_link {
      expect tasks.limit_waits(half_drawn, () => panel.show(speckled(1))) fails Failure { .. }
    }
  }

  expect Bridge.mode != :on
}

test "the program can still put the panel to sleep once its time for cleanups is used up" {
  var panel = running_panel()
  with Bridge = slowest_link {
    tasks.limit_waits(0s, () => {
      expect as_cleanup(() => panel.show(speckled(1))) fails Failure { mode: none, .. }
      tasks.uncanceled(30s, () => panel.sleep())
    })
  }

  expect Bridge.mode == :asleep
}

// The speed of a link, and how far into a call the cancel comes, in tenths of the link's delay.
type Timing { spare_ms: Int where 1 <= it <= 999, tenths: Int where 0 <= it <= 170 }

// Makes a call that's canceled at this time, and returns its failure unless it finished first.
fn perform_until_canceled(call: Call, edit panel: Panel, timing: Timing) -> Failure? {
  delay = 1s - 1ms * timing.spare_ms
  with Bridge = (DelayedLink { delay }) {
    tasks.limit_waits(
      delay * timing.tenths / 10,
      () => perform(call, edit panel),
    ) catch Failure(failure) {
      return failure
    }
  }

  none
}

test "on any link that answers in time, a cancel leaves the panel asleep" (timing: Timing) {
  sim.set_max_delay(0ms)
  var panel = running_panel(attempts: each(1, 3), longest_write: each<Length?>(none, 4))
  failure = perform_until_canceled(each_call(), edit panel, timing) else return
  expect failure.mode == :asleep and Bridge.mode == :asleep
}

test "on any link that loses one call, a canceled call leaves the display off" (timing: Timing) {
  sim.set_max_delay(0ms)
  var panel = running_panel(attempts: 2, longest_write: each<Length?>(none, 4))
  var link = LossyLink.new()
  link.lose(timing.tenths / 10 + each(0..=5), each(Loss.all))
  outcome = with Bridge = edit link { perform_until_canceled(each_call(), edit panel, timing) }
  failure = outcome else return
  expect Bridge.mode != :on and (failure.mode is none or failure.mode == Bridge.mode)
}
