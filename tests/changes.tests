import displaybridge { Bridge, Failure, Frame, Panel, Region, Resolution, SimulatedBridge }
import displaybridge { WrongResolution }
import ./helpers/panels { dark_panel, panel_showing }
import ./helpers/pictures { Side, speckled, wide_digit, wide_meter, with_lit, with_pixels }
import ./helpers/traffic { spans_of, writes_during }

with Bridge = SimulatedBridge.new(wide_meter)

// Shows the frame's changes, and returns the writes that it took.
fn writes_for(edit panel: Panel, frame: Frame) -> List<(Int, Int, Int)> {
  taken = writes_during(() => panel.show_changes(frame))
  expect Bridge.screen() == frame and panel.picture == frame and Bridge.rejected.is_empty()
  spans_of(taken)
}

const whole_picture = List.filled_by(8, page => (page, 0, 128))

test "only a changed digit is sent, until the panel has slept" {
  var panel = dark_panel()
  expect writes_for(edit panel, with_lit([wide_digit])) == [(2, 40, 12), (3, 40, 12), (4, 40, 12)]
  expect writes_for(edit panel, with_lit([wide_digit])).is_empty()
  panel.sleep()
  expect writes_for(edit panel, with_lit([wide_digit])) == whole_picture
}

test "runs of changed columns are joined across three unchanged columns, but not four" {
  var panel = dark_panel()
  frame = with_pixels([(10, 0), (14, 7), (19, 3), (19, 8)])
  expect writes_for(edit panel, frame) == [(0, 10, 5), (0, 19, 1), (1, 19, 1)]
}

test "the first drawing sends the whole picture, even if it's dark" {
  if each(true, false) { dark_panel().show(speckled(1, wide_meter)) }  // Before the host restarted.
  var panel = Panel.new(wide_meter)
  expect writes_for(edit panel, Frame.new(wide_meter)) == whole_picture
}

test "with nothing changed, a bridge that has fallen asleep is still noticed" {
  var panel = dark_panel()
  panel.show(with_lit([wide_digit]))
  if each(true, false) { Bridge.fall_asleep() } else { Bridge.fall_asleep_after_command(1) }
  expect writes_for(edit panel, with_lit([wide_digit])) == whole_picture
}

test "after a failed drawing, the same frame is sent in full" {
  var panel = dark_panel()
  Bridge.is_connected = false
  expect panel.show_changes(with_lit([wide_digit])) fails Failure {
    problem: :no_answer,
    mode: none,
  }

  expect panel.picture == with_lit([wide_digit])
  Bridge.is_connected = true
  expect writes_for(edit panel, with_lit([wide_digit])) == whole_picture
}

test "changes are found against the picture that a region left" {
  var panel = dark_panel()
  panel.show_region(with_lit([wide_digit]), Region { x: 40, y: 0, width: 5, height: 32 })
  expect writes_for(edit panel, with_lit([wide_digit])) == [(2, 45, 7), (3, 45, 7), (4, 40, 12)]
}

test "changes of another size are refused, and nothing is sent" {
  var panel = Panel.new(wide_meter)
  given = each(Resolution { ..wide_meter, width: 127 }, Resolution { ..wide_meter, height: 63 })
  expect panel.show_changes(speckled(1, given)) fails WrongResolution {
    expected: wide_meter,
    given,
  }

  expect Bridge.send never called
  expect panel.picture == Frame.new(wide_meter)
}

// The rule, a pixel at a time. A column is sent if it changed, or lies in a short gap between two
// that did. Each stretch of columns that are sent is one write.
fn expected_writes(earlier: Frame, later: Frame) -> List<(Int, Int, Int)> {
  Resolution { width, height } = later.resolution
  var writes = List<(Int, Int, Int)>()
  for page in 0..height.ceil_div(8) {
    var changed = List<Int>()
    for y in page * 8..min(page * 8 + 8, height) {
      for x in 0..width {
        if earlier.is_lit(x, y) != later.is_lit(x, y) { changed.push(x) }
      }
    }

    var length = 0
    for x in 0..=width {
      if changed.any(left => changed.any(right => left <= x <= right and right - left <= 4)) {
        length += 1
      } else if length > 0 {
        writes.push((page, x - length, length))
        length = 0
      }
    }
  }

  writes
}

type Flips = List<(u8, u8)> where it.size <= 40

test "the writes for any change are its runs of changed columns" (
  width: Side,
  height: Side,
  flips: Flips,
) {
  resolution = Resolution { width, height }
  earlier = speckled(1, resolution)
  var later = copy earlier
  for (across, down) in flips {
    (x, y) = (Int(across) % width, Int(down) % height)
    later.set(x, y, not later.is_lit(x, y))
  }

  with Bridge = SimulatedBridge.new(resolution) {
    var panel = panel_showing(earlier)
    expect writes_for(edit panel, later) == expected_writes(earlier, later)
    expect writes_for(edit panel, earlier) == expected_writes(later, earlier)
  }
}
