import displaybridge { Address, Bridge, Command, Failure, Mode, Panel, Region, SimulatedBridge }
import displaybridge { Status }
import sim
import tasks
import ./helpers/links { PanickingLink }
import ./helpers/pictures { meter, wide_meter, with_lit }
import ./helpers/traffic { commands_during, expect_wake_before_display_on }

with Bridge = SimulatedBridge.new(meter)

test "the bridge is woken before the display is switched on" {
  var panel = Panel.new(meter)
  expect commands_during(() => panel.switch_on())[..2] == [:wake, :display_on]
  expect panel.status().mode == :on
  expect_wake_before_display_on()
}

test "the display is switched off before the bridge sleeps" {
  var panel = Panel.new(meter)
  panel.switch_on()
  expect commands_during(() => panel.sleep()) == [:display_off, :sleep]
  expect commands_during(() => panel.sleep()).is_empty()
  expect panel.status().mode == :asleep
}

test "sleep succeeds if the bridge falls asleep by itself partway" {
  var panel = Panel.new(meter, attempts: 1)
  panel.switch_on()
  Bridge.fall_asleep_after_command(1)
  expect commands_during(() => panel.sleep()) == [:display_off] and Bridge.mode == :asleep
}

test "sleep fails if the bridge accepts a command and doesn't obey it" {
  var panel = Panel.new(meter, attempts: 1)
  panel.switch_on()
  stuck_in = each(Mode.on, :awake)
  if stuck_in == :awake { _ = Bridge.send(:display_off) }
  for _ in 0..2 { Bridge.send.answer_next(:accepted) }  // For the call, and for its shutdown.
  expect panel.sleep() fails Failure { problem: :unexpected_mode(found), mode }
    and found == stuck_in
    and mode == stuck_in
  expect Bridge.rejected.is_empty()
}

test "the status is the bridge's own, and reading it sends no command" {
  var panel = Panel.new(meter)
  address = Address { page: 1, column: 2, rows: 0x0f }
  status = Status { mode: each(Mode.all), address, checksum: 7 }
  Bridge.status.answer_next(:ok(status))
  expect panel.status() == status
  expect Bridge.send never called
}

test "a status that wrongly says asleep is believed, unless the provider reports it as no answer" {
  var panel = Panel.new(meter)
  panel.switch_on()
  is_checked = each(true, false)
  damaged = Status { mode: :asleep, address: none, checksum: 0 }
  Bridge.status.answer_next(if is_checked { :link_down } else { :ok(damaged) })
  panel.sleep()
  expect Bridge.mode == if is_checked { :asleep } else { :on }
}

test "a restarted host carries on from whichever mode it finds" {
  for command in [Command.wake, :display_on][..each(0..=2)] { _ = Bridge.send(command) }
  var panel = Panel.new(meter)
  if each(true, false) {
    panel.switch_on()
    expect Bridge.mode == :on
  } else {
    panel.sleep()
    expect Bridge.mode == :asleep
  }

  expect Bridge.rejected.is_empty()
}

test "a provider that panics skips the shutdown, and leaves a half-drawn picture showing"
    with Bridge = SimulatedBridge.new(wide_meter) {
  sim.allow_panics(1)
  expect tasks.isolated(() => {
    var panel = Panel.new(wide_meter), link = PanickingLink { nth: 8 }
    with Bridge = edit link { panel.show(with_lit([wide_meter.whole()])) }
  }) fails tasks.StopReport { .. }

  expect Bridge.mode == :on
  expect Bridge.screen() == with_lit([Region { ..wide_meter.whole(), height: 16 }])
}
