// The chip's modes and commands, and the port that reaches it.
part of displaybridge

// The bridge starts asleep. It's `awake` once it has been woken, with the display still dark, and
// `on` once the display is showing. It can fall asleep by itself at any time, and whenever it
// sleeps it forgets its pixels, its address and its checksum.
pub type Mode = asleep | awake | on

pub type Command =
  | wake               // From asleep to awake.
  | display_on         // From awake to on.
  | display_off        // From on to awake. It drops the address.
  | sleep              // From awake to asleep.
  | clear_checksum     // Only while on.
  | set_page(Address)  // Only while on. It says where the next write goes.
  | write(List<u8>)    // Only while on, and it uses up the address. Each byte is one column.

pub data Status {
  mode: Mode,
  address: Address?,  // Where the next write would go.
  checksum: u32,      // The CRC-32 of all the bytes written since it was cleared.
}

// A program provides this port over its serial link. Calls have to reach the chip in order, so a
// command that has timed out mustn't arrive after a later call. The driver believes every answer,
// so the provider has to check each one, and report a damaged one as `:link_down`.
pub port Bridge {
  send(command: Command) within 1s -> accepted | rejected | link_down

  // This isn't `readonly`, since a real provider has to write to its link to ask.
  status() within 1s -> ok(Status) | link_down
}
