import displaybridge { Address, Bridge, Command, Failure, Frame, Mounting, Panel, Resolution }
import displaybridge { SimulatedBridge, WrongResolution }
import ./helpers/pictures { Side, meter, speckled, wide_meter }
import ./helpers/traffic { commands_during }

with Bridge = SimulatedBridge.new(meter)

test "a frame is sent page by page" {
  var panel = Panel.new(meter), frame = Frame.new(meter)
  frame.set(0, 0)
  frame.set(5, 19)
  expect commands_during(() => panel.show(frame)) == [
    :wake,
    :display_on,
    :clear_checksum,
    :set_page(Address { page: 0, column: 0, rows: 0xff }),
    :write([1, 0, 0, 0, 0, 0]),
    :set_page(Address { page: 1, column: 0, rows: 0xff }),
    :write([0, 0, 0, 0, 0, 0]),
    :set_page(Address { page: 2, column: 0, rows: 0x0f }),
    :write([0, 0, 0, 0, 0, 8]),
  ]
}

test "a frame of any size is shown, and the checksums agree" (width: Side, height: Side, seed: u8) {
  resolution = Resolution { width, height }
  with Bridge = SimulatedBridge.new(resolution) {
    var panel = Panel.new(resolution)
    for frame in [speckled(seed, resolution), speckled(~seed, resolution)] {
      panel.show(frame)
      expect Bridge.screen() == frame
      expect panel.status().checksum == frame.checksum()
    }

    expect Bridge.rejected.is_empty()
  }
}

test "the picture comes back after sleep" {
  var panel = Panel.new(meter)
  panel.show(speckled(1))
  panel.sleep()
  expect Bridge.screen() == Frame.new(meter)
  panel.switch_on()
  expect Bridge.screen() == speckled(1)
}

test "a frame of another size is refused, and nothing is sent" {
  var panel = Panel.new(meter)
  given = each(Resolution { ..meter, width: 7 }, Resolution { ..meter, height: 19 })
  expect panel.show(speckled(1, given)) fails WrongResolution { expected: meter, given }
  expect Bridge.send never called
  expect panel.picture == Frame.new(meter)
}

test "a panel that's taller than the simulated bridge fails, even within the last page" {
  (resolution, mounting) = (Resolution { ..wide_meter, height: 60 }, each(Mounting.all))
  with Bridge = SimulatedBridge.new(resolution) {
    Panel.new(resolution, mounting: mounting).show(Frame.new(resolution))
    expect Bridge.rejected.is_empty()

    var panel = Panel.new(wide_meter, mounting: mounting)
    expect panel.show(Frame.new(wide_meter)) fails Failure {
      problem: :rejected,
      mode: some(:asleep),
    }

    last_page = Command.set_page(Address { page: 7, column: 0, rows: 0xff })
    expect Bridge.mode == :asleep and Bridge.rejected == [last_page, last_page, last_page]
  }
}
