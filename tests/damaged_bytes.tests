// Bytes that are changed on their way, which the checksum shows.
import displaybridge { Bridge, Failure, Frame, Mismatch, Panel, Region, Resolution }
import displaybridge { SimulatedBridge }
import ./helpers/calls { add_or_panic }
import ./helpers/panels { dark_panel, running_panel }
import ./helpers/pictures { meter, speckled, wide_digit, wide_meter, with_lit }
import ./helpers/traffic { bytes_in, writes_during }

with Bridge = SimulatedBridge.new(meter)

const bytes_in_frame = 18

test "a corrupted byte is noticed and drawn again" {
  Bridge.corrupt_byte(each(1..=bytes_in_frame), flips: each(0x01, 0x80, 0xff))
  _ = running_panel()
  expect Bridge.screen() == speckled(0) and Bridge.checksum == speckled(0).checksum()
  expect Bridge.send(:clear_checksum).calls.size == 2
}

// Flips five bytes in a row, in a way that leaves a CRC-32 as it was once all of them are in.
fn corrupt_and_cancel_out(first: Int) {
  flips: List<u8> = [0x41, 0x06, 0x71, 0xdb, 0x01]
  for at, bits in flips { Bridge.corrupt_byte(first + at, flips: bits) }
}

test "damage that the checksum shows after one write is drawn again, though the next hides it" {
  corrupt_and_cancel_out(each(0, 6) + each(3..=6))  // From one page of 6 bytes into the next.
  var panel = running_panel(attempts: 2)
  taken = copy Bridge.writes
  expect Bridge.screen() == speckled(0)
  whole = writes_during(() => panel.show(speckled(0)))
  expect taken == whole + whole
}

test "a spoiled attempt sends all of its writes, and names the checksum that was wrong"
    with Bridge = SimulatedBridge.new(wide_meter) {
  var panel = Panel.new(wide_meter, attempts: 1)
  corrupt_and_cancel_out(126)
  expect panel.show(Frame.new(wide_meter)) fails Failure(failure)
    and "{failure}" == "the checksum was c2a8fb46, not c2a8fa9d, and the panel is now asleep"
  expect Bridge.writes.size == 8
}

test "a wrong checksum is reported with what was expected and what arrived" {
  var panel = running_panel(attempts: 1), arrived = speckled(1)
  arrived.set(0, 0, not arrived.is_lit(0, 0))
  Bridge.corrupt_byte(1, flips: 0x01)
  expect panel.show(speckled(1)) fails Failure { problem: :wrong_checksum(sums), .. }
    and sums == Mismatch { expected: speckled(1).checksum(), reported: arrived.checksum() }
}

test "a corrupted byte is noticed in any region of an update" {
  var panel = running_panel()
  var update = panel.begin_update()
  for x in 0..6 {
    add_or_panic(edit update, speckled(1), Region { x, y: 0, width: 1, height: 20 })
  }

  Bridge.corrupt_byte(each(1..=18))
  panel.commit(take update)
  expect Bridge.screen() == speckled(1)
}

test "a damaged change is drawn again, with the whole picture"
    with Bridge = SimulatedBridge.new(wide_meter) {
  var panel = dark_panel()
  Bridge.corrupt_byte(each(1, 36))
  taken = writes_during(() => panel.show_changes(with_lit([wide_digit])))
  expect Bridge.screen() == with_lit([wide_digit]) and bytes_in(taken) == 36 + 1024
}

test "a kiosk's panel is drawn, with a corrupted byte near its end" {
  resolution = Resolution { width: 800, height: 480 }
  with Bridge = SimulatedBridge.new(resolution) {
    var panel = Panel.new(resolution)
    frame = speckled(1, resolution)
    Bridge.corrupt_byte(47_999)
    panel.show(frame)
    expect Bridge.screen() == frame and Bridge.checksum == frame.checksum()
  }
}
