// With pieces, a damaged byte costs its own piece, and at most the rest of its page.
import displaybridge { Bridge, Frame, Mounting, Panel, Region, Resolution, SimulatedBridge }
import displaybridge { TakenWrite }
import ./helpers/calls { Call, add_or_panic, each_drawing, perform_all }
import ./helpers/panels { Longest, dark_panel, panel_showing }
import ./helpers/pictures { Areas, Side, block, speckled, top_line, wide_meter, with_lit }
import ./helpers/pictures { with_pixels }
import ./helpers/traffic { bytes_in, spans_of, writes_during }

with Bridge = SimulatedBridge.new(wide_meter)

test "in a whole picture, each damaged byte costs one piece" {
  for nth in [5, 100, 500, 900] { Bridge.corrupt_byte(nth) }
  _ = dark_panel(attempts: each(2, 3), longest_write: 32)
  expect Bridge.writes.size == 36 and bytes_in(Bridge.writes) == 1152
  expect Bridge.screen() == Frame.new(wide_meter)
}

test "a kiosk's panel is drawn over a link that damages one byte in 10,000" {
  resolution = Resolution { width: 800, height: 480 }
  with Bridge = SimulatedBridge.new(resolution) {
    var panel = Panel.new(resolution, longest_write: 64)
    for nth in 1..=20 { Bridge.corrupt_byte(nth * 10_000) }
    frame = speckled(1, resolution)
    panel.show(frame)
    expect Bridge.screen() == frame and bytes_in(Bridge.writes) <= 48_256
  }
}

test "the rest of the page follows the damaged write, and is cut from its left" {
  var panel = dark_panel(longest_write: 32)
  frame = with_lit([Region { ..block, height: 16 }])
  Bridge.corrupt_byte(1)
  taken = writes_during(() => panel.show_changes(frame))
  expect spans_of(taken)
    == [(0, 20, 4), (0, 20, 4), (0, 24, 32), (0, 56, 32), (0, 88, 32), (0, 120, 8), (1, 20, 4)]
  expect Bridge.screen() == frame
}

test "the rest of the page is sent once, however many pieces of the write were damaged" {
  var panel = dark_panel(longest_write: 32)
  for nth in [1, 65] { Bridge.corrupt_byte(nth) }
  taken = writes_during(() => panel.show_changes(with_lit([top_line])))
  expect spans_of(taken) == [0, 0, 32, 32, 64, 96].map(column => (0, column, 32))
  expect Bridge.screen() == with_lit([top_line])
}

test "in an update, the rest of the page comes before the later regions" {
  var panel = dark_panel(longest_write: 32)
  (lit, dark) = (with_lit([wide_meter.whole()]), Frame.new(wide_meter))
  Bridge.corrupt_byte(1)
  taken = writes_during(() => {
    var update = panel.begin_update()
    add_or_panic(edit update, lit, block)
    add_or_panic(edit update, lit, Region { ..block, x: 30 })
    add_or_panic(edit update, dark, Region { ..block, x: 32 })
    panel.commit(take update)
  })

  rest_of_page: List<(Int, Int, Int)> = [(0, 24, 32), (0, 56, 32), (0, 88, 32), (0, 120, 8)]
  expect spans_of(taken) == [(0, 20, 4), (0, 20, 4)] + rest_of_page + [(0, 30, 4), (0, 32, 4)]
  expect Bridge.screen() == with_lit([block, Region { ..block, x: 30, width: 2 }])
}

test "upside down, the rest of a partly visible page has only its visible rows" {
  resolution = Resolution { width: 10, height: 13 }
  with Bridge = SimulatedBridge.new(resolution) {
    var panel = panel_showing(Frame.new(resolution), longest_write: 4, mounting: :upside_down)
    Bridge.corrupt_byte(1)
    taken = writes_during(() => panel.show_changes(with_pixels([(8, 0)], resolution)))
    expect spans_of(taken) == [(1, 1, 1), (1, 1, 1), (1, 2, 4), (1, 6, 4)]
    expect Bridge.screen() == with_pixels([(1, 12)], resolution) and Bridge.rejected.is_empty()
  }
}

test "a damaged piece costs itself and at most the rest of its page" (
  width: Side,
  height: Side,
  areas: Areas,
  longest: Longest,
  choice: u8,
) {
  resolution = Resolution { width, height }
  (calls, mounting) = (each_drawing(areas), each(Mounting.all))
  with Bridge = SimulatedBridge.new(resolution) {
    var panel = Panel.new(resolution, attempts: 2, longest, mounting)
    sound = writes_to_draw(edit panel, calls, damaged_byte: none)
    if sound.is_empty() { return }
    at = Int(choice) % sound.size
    damaged = sound[at]
    noisy = writes_to_draw(edit panel, calls, damaged_byte: bytes_in(sound[..at]) + 1)

    // The piece is tried again at once, and nothing else that a sound link takes is left out.
    expect noisy[..at + 2] == sound[..at + 1] + [damaged]
    var missing = copy sound[at + 1..], extra = List<TakenWrite>()
    for write in noisy[at + 2..] {
      if missing.first() == write { _ = missing.remove(0) } else { extra.push(write) }
    }

    expect missing.is_empty()
    end = damaged.address.column + damaged.length
    is_whole_picture = calls.any(call => call is :show(_, _) | :switch_on)
    expect bytes_in(extra) <= if is_whole_picture { 0 } else { width - end }
    for write in extra {
      expect write.address.page == damaged.address.page and write.address.column >= end
      expect write.length <= longest
    }
  }
}

// Starts from the same picture each time.
fn writes_to_draw(edit panel: Panel, calls: [Call], damaged_byte: Int?) -> List<TakenWrite> {
  panel.show(speckled(0, panel.picture.resolution))
  if damaged_byte is some(nth) { Bridge.corrupt_byte(nth) }
  writes_during(() => perform_all(calls, edit panel))
}
