// How a program tests its own drawing against the simulated bridge.
import displaybridge { Bridge, SimulatedBridge }

with Bridge = SimulatedBridge.new(resolution)

test "the gauge shows each level" (levels: List<Percent>) {
  var panel = start()
  for level in levels.first_items(4) {
    show_level(edit panel, level)
    expect Bridge.screen() == picture(level)
  }
}

test "the gauge survives a noisy link and a dip in power" {
  var panel = start()
  Bridge.corrupt_byte(5)
  Bridge.fall_asleep_after_command(12)
  show_level(edit panel, 70)
  expect Bridge.screen() == picture(70) and Bridge.rejected.is_empty()
}
