// After a cancel, Stet allows the shutdown 5 seconds, and the port allows each call one.
import displaybridge { Bridge, Failure, SimulatedBridge }
import sim
import tasks
import ./helpers { DelayedLink, LossyLink, meter, running_panel, speckled }

with Bridge = SimulatedBridge.new(meter)

const slowest_link = DelayedLink { delay: 990ms }

// On that link, this is in a drawing's 8th call, just after it has written its first page.
const half_drawn = 7500ms

test "a cancel on the slowest link leaves the panel known to be asleep" {
  sim.set_max_delay(0ms)
  var panel = running_panel()
  with Bridge = slowest_link {
    expect tasks.limit_waits(half_drawn, () => panel.show(speckled(1))) fails Failure {
      problem: :canceled,
      mode: some(:asleep),
    }
  }

  expect Bridge.mode == :asleep
}

test "a cancel on the slowest link hides a half-drawn picture, even if a call is then lost" {
  sim.set_max_delay(0ms)
  var panel = running_panel(), link = LossyLink.new()
  link.lose(7 + each(1..=5), :request)  // Only 7 of the drawing's calls get as far as this link.
  with Bridge = edit link {
    with Bridge = slowest_link {
      expect tasks.limit_waits(half_drawn, () => panel.show(speckled(1))) fails Failure { .. }
    }
  }

  expect Bridge.mode != :on
}
