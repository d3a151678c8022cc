// The simulated bridge by itself, with no driver.
import crc
import displaybridge { Address, Bridge, Command, Mode, Resolution, SimulatedBridge, Status }
import displaybridge { TakenWrite }
import ./helpers/pictures { wide_meter, with_pixels }

with Bridge = SimulatedBridge.new(Resolution { width: 3, height: 10 })

const top_left = Address { page: 0, column: 0, rows: 0xff }

fn send_all(commands: [Command]) {
  for command in commands { expect Bridge.send(command) == :accepted }
}

fn bring_to(mode: Mode) {
  if mode != :asleep { send_all([:wake]) }
  if mode == :on { send_all([:display_on]) }
}

test "the simulated bridge starts asleep" with displaybridge {
  expect Bridge.status() == :ok(Status { mode: :asleep, address: none, checksum: 0 })
}

test "each command is accepted in just one mode" {
  (command, needs, leads_to) = each(
    (Command.wake, Mode.asleep, Mode.awake),
    (:display_on, :awake, :on),
    (:display_off, :on, :awake),
    (:sleep, :awake, :asleep),
    (:clear_checksum, :on, :on),
    (:set_page(top_left), :on, :on),
  )

  mode = each(Mode.all)
  bring_to(mode)
  if mode == needs {
    expect Bridge.send(command) == :accepted and Bridge.mode == leads_to
  } else {
    expect Bridge.send(command) == :rejected and Bridge.mode == mode
    expect Bridge.rejected == [command]
  }
}

test "each write needs an address of its own" {
  bring_to(each(Mode.all))
  expect Bridge.send(:write([1])) == :rejected
  if Bridge.mode != :on { return }

  send_all([:set_page(top_left), :write([1])])
  expect Bridge.send(:write([1])) == :rejected
  send_all([:set_page(top_left), :display_off, :display_on])
  expect Bridge.send(:write([1])) == :rejected
}

test "nothing is accepted outside the panel" {
  bring_to(:on)
  expect Bridge.send(:set_page(Address { ..top_left, page: 2 })) == :rejected
  expect Bridge.send(:set_page(Address { ..top_left, column: 3 })) == :rejected
  send_all([:set_page(Address { ..top_left, column: 2 })])
  expect Bridge.send(:write([1, 1])) == :rejected
}

type Height = Int where 1 <= it <= 24

test "an address is accepted just if its page and all of its rows are inside" (
  height: Height,
  rows: u8,
) {
  address = Address { page: each(0..=3), column: 0, rows: each(rows, 0, u8(1) << each(0..8)) }
  var is_inside = address.page * 8 < height
  for y in height..32 {
    if y / 8 == address.page and (address.rows & (u8(1) << (y % 8))) != 0 { is_inside = false }
  }

  with Bridge = SimulatedBridge.new(Resolution { width: 3, height }) {
    bring_to(:on)
    if is_inside {
      expect Bridge.send(:set_page(address)) == :accepted and Bridge.address == address
    } else {
      expect Bridge.send(:set_page(address)) == :rejected and Bridge.address is none
      expect Bridge.rejected == [:set_page(address)]
    }
  }
}

test "a write changes only the rows in its address" {
  bring_to(:on)
  send_all([:set_page(Address { page: 0, column: 1, rows: 0xc0 }), :write([0xff, 0x7f])])
  send_all([:set_page(Address { page: 1, column: 0, rows: 0x03 }), :write([0xfe])])
  expect "{Bridge.screen()}" == "...\n".repeat(6) + ".##\n.#.\n...\n#.."
}

test "the checksum runs over all writes until it's cleared" {
  bring_to(:on)
  for text in ["123", "456", "789"] { send_all([:set_page(top_left), :write(copy text.bytes)]) }
  expect Bridge.checksum == 0xcbf4_3926
  send_all([:clear_checksum])
  expect Bridge.checksum == 0
}

test "switching the display off hides the pixels, and sleep forgets them" {
  bring_to(:on)
  send_all([:set_page(top_left), :write([1]), :display_off])
  expect not Bridge.screen().is_lit(0, 0)
  send_all([:display_on])
  expect Bridge.screen().is_lit(0, 0)
  send_all([:display_off, :sleep, :wake, :display_on])
  expect not Bridge.screen().is_lit(0, 0) and Bridge.checksum == 0
}

test "a corrupted byte reaches the screen and the checksum, once" {
  bring_to(:on)
  send_all([:set_page(top_left), :write([0])])
  Bridge.corrupt_byte(2, flips: 0x01)
  send_all([:clear_checksum, :set_page(top_left), :write([0, 0, 0])])
  expect Bridge.screen().is_lit(1, 0) and Bridge.checksum == crc.crc32(0, [0, 1, 0])
  send_all([:set_page(top_left), :write([0, 0, 0])])
  expect not Bridge.screen().is_lit(1, 0)
}

test "a second corruption of the same byte replaces the first"
    with Bridge = SimulatedBridge.new(wide_meter) {
  Bridge.corrupt_byte(flips: 0x01)
  Bridge.corrupt_byte(flips: 0x02)
  send_all([:wake, :display_on, :set_page(top_left), :write([0, 0])])
  expect Bridge.screen() == with_pixels([(0, 1)])
}

test "the simulated bridge can fall asleep after a command" {
  Bridge.fall_asleep_after_command(2)
  send_all([:wake, :display_on])
  expect Bridge.mode == :asleep
}

test "the simulated bridge can fall asleep as a command arrives, and then rejects it" {
  Bridge.fall_asleep_during_command(2)
  send_all([:wake])
  expect Bridge.mode == :awake
  expect Bridge.send(:display_on) == :rejected and Bridge.mode == :asleep
}

test "nothing gets through while the simulated bridge is disconnected" {
  Bridge.is_connected = false
  expect Bridge.send(:wake) == :link_down and Bridge.status() == :link_down
  expect Bridge.mode == :asleep
}

test "the simulated bridge lists the writes that it took, even from before a sleep" {
  bring_to(:on)
  lower = Address { page: 1, column: 2, rows: 0x03 }
  send_all([:set_page(top_left), :write([1, 2, 3]), :set_page(lower), :write([1])])
  expect Bridge.send(:write([1])) == :rejected
  Bridge.fall_asleep()
  expect Bridge.writes
    == [TakenWrite { address: top_left, length: 3 }, TakenWrite { address: lower, length: 1 }]
}

test "the simulated bridge rejects a write that's longer than its longest" {
  bring_to(:on)
  Bridge.longest_write = 2
  send_all([:set_page(top_left)])
  expect Bridge.send(:write([1, 1, 1])) == :rejected
  expect Bridge.writes.is_empty() and Bridge.checksum == 0 and not Bridge.screen().is_lit(0, 0)
  send_all([:write([1, 1])])
}

test "a lost command does nothing, and still counts as a command" {
  send_all([:wake])
  Bridge.lose_command(2)
  Bridge.lose_command(3)
  send_all([:display_on])
  for _ in 0..2 { expect Bridge.send(:display_off) == :link_down }
  expect Bridge.mode == :on and Bridge.rejected.is_empty()
  send_all([:display_off])
}

test "a command whose answer is lost is still obeyed, or rejected" {
  send_all([:wake])
  Bridge.lose_answer(1)
  Bridge.lose_answer(2)
  for _ in 0..2 { expect Bridge.send(:display_on) == :link_down }
  expect Bridge.mode == :on and Bridge.rejected == [:display_on]
  send_all([:display_off])
}

test "a sleep that's planned for a lost command still happens" {
  bring_to(:on)
  Bridge.lose_command(1)
  Bridge.fall_asleep_after_command(1)
  expect Bridge.send(:clear_checksum) == :link_down and Bridge.mode == :asleep
}
