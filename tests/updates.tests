import displaybridge { Address, Bridge, Frame, OutsidePanel, Panel, Region, Resolution }
import displaybridge { SimulatedBridge, WrongResolution }
import ./helpers/calls { add_or_panic }
import ./helpers/panels { panel_showing, running_panel }
import ./helpers/pictures { digit, meter, patched, speckled, wide_meter, with_lit, with_pixels }
import ./helpers/traffic { commands_during, writes_during }

with Bridge = SimulatedBridge.new(meter)

const overlapping = Region { x: 2, y: 9, width: 4, height: 11 }

test "only the dirty region is sent" {
  var panel = running_panel()
  frame = with_lit([meter.whole()], meter)
  sent = commands_during(() => panel.show_region(frame, digit))
  expect sent == [
    :clear_checksum,
    :set_page(Address { page: 0, column: 1, rows: 0xe0 }),
    :write([0xe0, 0xe0]),
    :set_page(Address { page: 1, column: 1, rows: 0x07 }),
    :write([0x07, 0x07]),
  ]

  expect Bridge.screen() == patched(speckled(0), frame, digit)
}

test "an update is drawn when it's committed, with later regions on top" {
  var panel = running_panel()
  var update = panel.begin_update()
  add_or_panic(edit update, speckled(1), digit)
  add_or_panic(edit update, speckled(2), overlapping)
  before = Bridge.screen()
  panel.commit(take update)
  expect before == speckled(0)
  expect Bridge.screen() == patched(patched(before, speckled(1), digit), speckled(2), overlapping)
  expect panel.picture == Bridge.screen()
}

test "an update of thousands of regions is drawn in full, with nothing else sent" {
  with Bridge = SimulatedBridge.new(wide_meter) {
    var panel = panel_showing(speckled(0, wide_meter))
    frame = speckled(1, wide_meter)
    sent = commands_during(() => {
      var update = panel.begin_update()
      for y in 0..64 {
        for x in 0..128 {
          add_or_panic(edit update, frame, Region { x, y, width: 1, height: 1 })
        }
      }

      panel.commit(take update)
    })

    expect Bridge.screen() == frame and panel.picture == frame
    expect sent.size == 1 + 2 * 128 * 64
  }
}

test "an update keeps its other regions when one is refused" {
  var panel = running_panel()
  var update = panel.begin_update()
  add_or_panic(edit update, speckled(1), digit)
  var refusals = 0
  update.add(speckled(2), Region { ..digit, width: 6 }) catch _ { refusals += 1 }
  update.add(speckled(2, Resolution { width: 8, height: 32 }), digit) catch _ { refusals += 1 }
  panel.commit(take update)
  expect refusals == 2 and Bridge.screen() == patched(speckled(0), speckled(1), digit)
}

test "a canceled update changes nothing" {
  var panel = running_panel()
  sent = commands_during(() => {
    var update = panel.begin_update()
    add_or_panic(edit update, speckled(1), digit)
    update.cancel()
  })

  expect sent.is_empty() and panel.picture == speckled(0)
}

test "two open updates don't undo each other" {
  var panel = running_panel()
  var first = panel.begin_update()
  add_or_panic(edit first, speckled(1), digit)
  panel.show_region(speckled(2), overlapping) catch e { panic("{e}") }
  panel.commit(take first)
  expect Bridge.screen()
    == patched(patched(speckled(0), speckled(2), overlapping), speckled(1), digit)
}

test "a region on a bridge that has slept brings back the whole picture" {
  var panel = running_panel()
  if each(true, false) { panel.sleep() } else { Bridge.fall_asleep() }
  panel.show_region(speckled(1), digit)
  expect Bridge.screen() == patched(speckled(0), speckled(1), digit)
  expect Bridge.rejected.is_empty()
}

test "a restarted host doesn't leave the old picture around its region" {
  _ = running_panel()
  var panel = Panel.new(meter)
  panel.show_region(speckled(1), digit)
  expect Bridge.screen() == patched(Frame.new(meter), speckled(1), digit)
}

test "a region or an update that doesn't fit is refused, and nothing is sent" {
  var panel = Panel.new(meter)
  region = each(Region { ..digit, x: -1 }, Region { ..digit, x: 5 }, Region { ..digit, y: 15 })
  expect panel.show_region(speckled(1), region) fails OutsidePanel { region, resolution: meter }

  given = Resolution { width: 8, height: 32 }
  expect panel.show_region(speckled(1, given), digit) fails WrongResolution {
    expected: meter,
    given,
  }

  expect panel.commit(Panel.new(given).begin_update()) fails WrongResolution {
    expected: meter,
    given,
  }

  expect Bridge.send never called
}

test "an empty region sends no write at the panel's edge, and is refused past it"
    with Bridge = SimulatedBridge.new(wide_meter) {
  var panel = panel_showing(with_pixels([(0, 0)]))
  dark = Frame.new(wide_meter)
  at_edge = Region { x: 128, y: 64, width: 0, height: 0 }
  expect writes_during(() => panel.show_region(dark, at_edge)).is_empty()
  expect Bridge.screen() == with_pixels([(0, 0)]) and panel.status().checksum == 0

  region = Region { ..at_edge, x: 129, y: 0 }
  sent = commands_during(() => {
    expect panel.show_region(dark, region) fails OutsidePanel { region, resolution: wide_meter }
  })

  expect sent.is_empty()
}
