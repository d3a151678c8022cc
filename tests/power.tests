import displaybridge { Address, Bridge, Command, Mode, Panel, SimulatedBridge, Status }
import ./helpers { commands_sent, expect_wake_before_display_on, meter }

with Bridge = SimulatedBridge.new(meter)

test "the bridge is woken before the display is switched on" {
  var panel = Panel.new(meter)
  panel.switch_on()
  expect commands_sent()[..2] == [:wake, :display_on]
  expect panel.status().mode == :on
  expect_wake_before_display_on()
}

test "the display is switched off before the bridge sleeps" {
  var panel = Panel.new(meter)
  panel.switch_on()
  earlier = Bridge.send.calls.size
  panel.sleep()
  panel.sleep()
  expect commands_sent(earlier) == [:display_off, :sleep]
  expect panel.status().mode == :asleep
}

test "the status is the bridge's own, and reading it sends no command" {
  var panel = Panel.new(meter)
  address = Address { page: 1, column: 2, rows: 0x0f }
  status = Status { mode: each(Mode.all), address, checksum: 7 }
  Bridge.status.answer_next(:ok(status))
  expect panel.status() == status
  expect Bridge.send never called
}

test "a restarted host carries on from whichever mode it finds" {
  for command in [Command.wake, :display_on][..each(0..=2)] { _ = Bridge.send(command) }
  var panel = Panel.new(meter)
  if each(true, false) {
    panel.switch_on()
    expect Bridge.mode == :on
  } else {
    panel.sleep()
    expect Bridge.mode == :asleep
  }

  expect Bridge.rejected.is_empty()
}
