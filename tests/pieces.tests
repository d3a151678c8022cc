// Drawing in pieces, on a sound link.
import displaybridge { Bridge, Length, Panel, Region, Resolution, SimulatedBridge }
import ./helpers/calls { each_call, perform }
import ./helpers/panels { dark_panel }
import ./helpers/pictures { Side, meter, speckled, wide_meter, with_pixels }
import ./helpers/traffic { spans_of, writes_during }

with Bridge = SimulatedBridge.new(wide_meter)

test "each page is cut from its left, to suit a bridge with a small buffer" {
  var panel = Panel.new(wide_meter, longest_write: 50)
  Bridge.longest_write = 50
  frame = speckled(1, wide_meter)
  panel.show(frame)
  expect spans_of(Bridge.writes) == List
    .filled_by(8, page => page)
    .flat_map(page => [(page, 0, 50), (page, 50, 50), (page, 100, 28)])
  expect Bridge.screen() == frame and Bridge.checksum == frame.checksum()
  expect Bridge.rejected.is_empty()
}

test "changes are joined into runs first, and then cut into pieces" {
  var panel = dark_panel(longest_write: 2)
  frame = with_pixels([(10, 0), (14, 7), (19, 3), (19, 8)])
  taken = writes_during(() => panel.show_changes(frame))
  expect spans_of(taken) == [(0, 10, 2), (0, 12, 2), (0, 14, 1), (0, 19, 1), (1, 19, 1)]
  expect Bridge.screen() == frame
}

test "no call sends a write that's too long, even to restore the picture" {
  with Bridge = SimulatedBridge.new(meter) {
    var panel = Panel.new(meter, attempts: 1, longest_write: 1)
    Bridge.longest_write = 1
    panel.show(speckled(0))
    if each(true, false) { Bridge.fall_asleep() }
    perform(each_call(), edit panel)
    panel.switch_on()
    expect Bridge.screen() == panel.picture and Bridge.rejected.is_empty()
  }
}

test "with no piece to send, the bridge is still checked" {
  var panel = Panel.new(wide_meter, longest_write: 32)
  frame = speckled(1, wide_meter)
  expect writes_during(() => panel.show(frame)).size == 32
  expect writes_during(() => panel.show_changes(frame)).is_empty() and Bridge.checksum == 0

  Bridge.fall_asleep_after_command(1)
  expect writes_during(() => panel.show_changes(frame)).size == 32 and Bridge.screen() == frame
}

// Draws a frame, a region and some changes, and returns the checksum after each.
fn draw_three_ways(resolution: Resolution, longest_write: Length?) -> List<u32> {
  Resolution { width, height } = resolution
  corner = Region { x: width / 3, y: height / 3, width: width - width / 3, height: height / 2 }
  var panel = Panel.new(resolution, longest_write: longest_write), checksums = List<u32>()
  for step in 0..3 {
    match step {
      0 => panel.show(speckled(1, resolution))
      1 => panel.show_region(speckled(2, resolution), corner)
      else => panel.show_changes(speckled(1, resolution))
    }

    expect Bridge.screen() == panel.picture
    checksums.push(Bridge.checksum)
  }

  checksums
}

test "pieces of any size are the same writes, cut up" (width: Side, height: Side, size: Side) {
  resolution = Resolution { width, height }
  longest: Length = each(size, 1 << 56)
  with Bridge = SimulatedBridge.new(resolution) {
    checksums = draw_three_ways(resolution, none)
    whole = spans_of(Bridge.writes)
    expect draw_three_ways(resolution, longest) == checksums

    var cut = List<(Int, Int, Int)>()
    for (page, column, length) in whole {
      for at in 0..length {
        if at % longest == 0 { cut.push((page, column + at, min(longest, length - at))) }
      }
    }

    expect spans_of(Bridge.writes) == whole + cut
  }
}
