// A panel that's mounted upside down. The screen and the writes are in the bridge's coordinates.
import displaybridge { Bridge, Command, Frame, Length, Mounting, OutsidePanel, Panel, Region }
import displaybridge { Resolution, SimulatedBridge }
import ./helpers/calls { add_or_panic }
import ./helpers/panels { dark_panel, panel_showing }
import ./helpers/pictures { Areas, Side, region_of, speckled, turned, wide_digit, wide_meter }
import ./helpers/pictures { with_lit, with_pixels }
import ./helpers/traffic { bytes_in, commands_during, spans_of, writes_during }

with Bridge = SimulatedBridge.new(wide_meter)

test "upside down, a frame is turned, and sent from the bridge's top page down" {
  var panel = Panel.new(wide_meter, mounting: :upside_down)
  frame = with_pixels([(0, 0), (5, 10)])
  panel.show(frame)
  expect spans_of(Bridge.writes) == List.filled_by(8, page => (page, 0, 128))
  expect Bridge.screen() == with_pixels([(127, 63), (122, 53)])
  expect panel.picture == frame
}

test "a frame's checksum for the panel's mounting is the one that the bridge reports" {
  longest_write = each<Length?>(none, 50)
  var panel = Panel.new(wide_meter, longest_write: longest_write, mounting: :upside_down)
  frame = with_pixels([(0, 0), (5, 10)])
  panel.show(frame)
  expect panel.status().checksum == frame.checksum(panel.mounting)
  expect frame.checksum(panel.mounting) != frame.checksum()
}

test "upside down, a region is turned" {
  var panel = dark_panel(mounting: :upside_down)
  taken = writes_during(() => panel.show_region(with_lit([wide_digit]), wide_digit))
  expect spans_of(taken) == [(3, 76, 12), (4, 76, 12), (5, 76, 12)]
  expect Bridge.screen() == with_lit([Region { ..wide_digit, x: 76, y: 28 }])
}

test "upside down, changes are joined and cut from the bridge's left" {
  longest_write = each<Length?>(none, 2)
  var panel = dark_panel(longest_write: longest_write, mounting: :upside_down)
  frame = with_pixels([(10, 0), (14, 7), (19, 3), (19, 8)])
  taken = writes_during(() => panel.show_changes(frame))
  expect spans_of(taken)
    == if longest_write is none {
      [(6, 108, 1), (7, 108, 1), (7, 113, 5)]
    } else {
      [(6, 108, 1), (7, 108, 1), (7, 113, 2), (7, 115, 2), (7, 117, 1)]
    }

  expect Bridge.screen() == with_pixels([(117, 63), (113, 56), (108, 60), (108, 55)])
  expect writes_during(() => panel.show_changes(frame)).is_empty()
}

test "upside down, an update's regions keep their order, whichever panel opened it" {
  var panel = dark_panel(mounting: :upside_down)
  lit = with_lit([wide_meter.whole()])
  taken = writes_during(() => {
    var update = if each(true, false) {
      panel.begin_update()
    } else {
      Panel.new(wide_meter).begin_update()
    }

    strip = Region { x: 0, y: 0, width: 16, height: 8 }
    add_or_panic(edit update, lit, strip)
    add_or_panic(edit update, Frame.new(wide_meter), Region { ..strip, x: 8 })
    panel.commit(take update)
  })

  expect spans_of(taken) == [(7, 112, 16), (7, 104, 16)]
  expect Bridge.screen() == with_lit([Region { x: 120, y: 56, width: 8, height: 8 }])
  expect panel.picture == with_lit([Region { x: 0, y: 0, width: 8, height: 8 }])
}

test "upside down, a restored picture is turned" {
  var panel = panel_showing(with_pixels([(3, 1)]), mounting: :upside_down)
  Bridge.fall_asleep()
  taken = writes_during(() => panel.switch_on())
  expect bytes_in(taken) == 1024
  expect Bridge.screen() == with_pixels([(124, 62)])
}

test "upside down, a refusal names the region as it was given" {
  var panel = Panel.new(wide_meter, mounting: :upside_down)
  region = Region { x: 120, y: 0, width: 16, height: 8 }
  expect panel.show_region(Frame.new(wide_meter), region) fails OutsidePanel {
    region,
    resolution: wide_meter,
  }

  expect Bridge.send never called
}

// Draws in every way, and returns the commands that it took. The first frame is drawn whole, and
// each region comes from one of the others.
fn commands_for(
  mounting: Mounting,
  longest_write: Length?,
  frames: [Frame],
  regions: [Region],
) -> List<Command> {
  var panel = Panel.new(frames[0].resolution, longest_write: longest_write, mounting: mounting)
  commands_during(() => {
    panel.show(frames[0])
    for at, region in regions {
      panel.show_region(frames[at + 1], region)
      panel.show_changes(frames[0])
    }

    var update = panel.begin_update()
    for at, region in regions { add_or_panic(edit update, frames[at + 1], region) }
    panel.commit(take update)
    panel.sleep()
    panel.switch_on()
    panel.sleep()
  })
}

test "an upside-down panel sends just what turning everything by hand would" (
  width: Side,
  height: Side,
  areas: Areas,
) {
  resolution = Resolution { width, height }
  longest_write = each<Length?>(none, 7)
  frames = List.filled_by(areas.size + 1, seed => speckled(u8(seed), resolution))
  regions = areas.map(corners => region_of(corners, resolution))
  turned_regions = regions.map(region => Region {
    ..region,
    x: width - (region.x + region.width),
    y: height - (region.y + region.height),
  })

  with Bridge = SimulatedBridge.new(resolution) {
    by_hand = commands_for(:upright, longest_write, frames.map(turned), turned_regions)
    expect commands_for(:upside_down, longest_write, frames, regions) == by_hand
    expect Bridge.rejected.is_empty()
  }
}
