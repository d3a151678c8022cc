// The checksum doesn't show where bytes went, so a write has to wait for the right address.
import displaybridge { Address, Bridge, Failure, Length, Mounting, Region, Resolution }
import displaybridge { SimulatedBridge }
import ./helpers/links { GarbledLink }
import ./helpers/panels { dark_panel, panel_showing, running_panel, seen }
import ./helpers/pictures { block, digit, meter, patched, speckled, top_line, wide_meter, with_lit }
import ./helpers/traffic { commands_during, spans_of, writes_during }

with Bridge = SimulatedBridge.new(wide_meter)

test "nothing is written at a column that was damaged toward the left" {
  var panel = dark_panel()
  whole = copy Bridge.writes
  var link = GarbledLink { address: Address { page: 0, column: 19, rows: 0xff }, nth: 1 }
  taken = writes_during(() => with Bridge = edit link { panel.show_changes(with_lit([block])) })
  expect taken == whole and Bridge.screen() == with_lit([block])
}

// Either way up, this region is two writes, with room for each part of their addresses to go wrong
// in both directions.
const small = Resolution { width: 6, height: 32 }
const middle = Region { x: 2, y: 12, width: 2, height: 8 }

const addresses: List<Address> = [
  Address { page: 1, column: 2, rows: 0xf0 },
  Address { page: 2, column: 2, rows: 0x0f },
]

// The address with another page or column, inside the panel or just past it, or other rows.
fn each_change_to(sent: Address) -> Address {
  match each(0..3) {
    0 => Address { ..sent, page: each(0..=4) }
    1 => Address { ..sent, column: each(0..=6) }
    else => Address { ..sent, rows: each(sent.rows ^ (u8(1) << each(0..8)), ~sent.rows, 0, 0xff) }
  }
}

fn expect_no_write_at(garbled: Address, nth: Int, longest_write: Length?, mounting: Mounting) {
  with Bridge = SimulatedBridge.new(small) {
    var panel = panel_showing(speckled(0, small), attempts: 2, longest_write, mounting)
    whole = copy Bridge.writes
    var link = GarbledLink { address: garbled, nth }
    earlier_starts = Bridge.send(:clear_checksum).calls.size
    taken = writes_during(() => {
      with Bridge = edit link { panel.show_region(speckled(1, small), middle) }
    })

    starts = Bridge.send(:clear_checksum).calls.size - earlier_starts
    if longest_write is none and garbled != addresses[nth - 1] {
      expect taken[..nth - 1].map(write => write.address) == addresses[..nth - 1]
      expect taken[nth - 1..] == whole and starts == 2
    } else {
      expect taken.map(write => write.address) == addresses and starts == 1
    }

    picture = patched(speckled(0, small), speckled(1, small), middle)
    expect seen(mounting) == picture
  }
}

test "nothing is written at an address with any one part wrong, in either direction" {
  nth = each(1, 2)
  garbled = each_change_to(addresses[nth - 1])
  expect_no_write_at(garbled, nth, each<Length?>(none, 2), each(Mounting.all))
}

type Page = Size where it <= 4
type Column = Size where it <= 6

test "nothing is written at an address with several parts wrong" (
  page: Page,
  column: Column,
  rows: u8,
) {
  garbled = Address { page, column, rows }
  expect_no_write_at(garbled, each(1, 2), each<Length?>(none, 2), each(Mounting.all))
}

test "if every address is damaged, the call fails with nothing written in the wrong place"
    with Bridge = SimulatedBridge.new(meter) {
  var panel = running_panel()
  var link = GarbledLink { address: Address { page: 0, column: 0, rows: 0xff }, nth: none }
  sent = commands_during(() => {
    with Bridge = edit link {
      expect panel.show_region(speckled(1), digit) fails Failure {
        problem: :wrong_address,
        mode: some(:asleep),
      }
    }
  })

  // The retries draw the whole picture, whose first page does belong in that corner.
  expect sent.all(command => command is not :write([_, _]))
}

test "with pieces, a wrong address costs no bytes" {
  var panel = dark_panel(attempts: 2, longest_write: 32)
  var link = GarbledLink { address: Address { page: 3, column: 0, rows: 0xff }, nth: 1 }
  taken = writes_during(() => with Bridge = edit link { panel.show_changes(with_lit([top_line])) })
  expect spans_of(taken) == [(0, 0, 32), (0, 32, 32)]
  expect Bridge.screen() == with_lit([top_line])
}
