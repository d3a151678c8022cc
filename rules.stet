// The terms that the claims about commands are written in. None of this is compiled. They go from
// one status up to a whole drawing, and each uses only those above it.
part of displaybridge

// ## What the bridge last reported

// No command has been sent since the status was last read.
spec fn is_status_fresh() -> Bool {
  after Bridge.send returned _ { Bridge.status called }
}

// The last call to the bridge was a status, and it reported this mode.
spec fn is_left_in(mode: Mode) -> Bool {
  is_status_fresh() and last Bridge.status returned :ok(status) and status.mode == mode
}

spec fn has_reported(checksum: u32) -> Bool {
  last Bridge.status returned :ok(status) and status.checksum == checksum
}

// ## What may be sent now

// What the chip permits in each mode. It's kept apart from `required_mode`, which it checks.
spec fn permits(status: Status, command: Command) -> Bool {
  match status.mode {
    :asleep => command is :wake
    :awake => command is :display_on | :sleep
    :on => command is :display_off | :clear_checksum | :set_page(_)
      or command is :write(_) and status.address is not none
  }
}

spec fn is_permitted_now(command: Command) -> Bool {
  is_status_fresh() and last Bridge.status returned :ok(status) and permits(status, command)
}

// The last page may be only partly visible, so the address's rows matter as well as its page.
spec fn has_rows_inside(address: Address, resolution: Resolution) -> Bool {
  address.page * 8 < resolution.height and every row in 0..8 {
    if pages.has_row(address.rows, row) { address.page * 8 + row < resolution.height }
  }
}

// An address is within the panel, and so is every byte that's written at the bridge's address.
spec fn stays_inside(command: Command, resolution: Resolution) -> Bool {
  match command {
    :set_page(to) => has_rows_inside(to, resolution) and to.column < resolution.width
    :write(bytes) => last Bridge.status returned :ok(status)
      and status.address is some(to)
      and has_rows_inside(to, resolution)
      and to.column + bytes.size <= resolution.width
    else => true
  }
}

// The last command set an address, and the bridge has since reported holding that very one.
spec fn is_holding_sent_address() -> Bool {
  is_status_fresh()
    and last Bridge.send(command) returned _
    and command is :set_page(sent)
    and last Bridge.status returned :ok(status)
    and status.address == sent
}

spec fn is_short_enough(command: Command, longest_write: Length?) -> Bool {
  if command is :write(bytes) and longest_write is some(longest) { bytes.size <= longest }
}

// ## Going to sleep

spec fn is_only_powering_down() -> Bool {
  every Bridge.send(command) returned _ { command is :display_off | :sleep }
}

// The last status went unanswered, or else the last command wasn't accepted or didn't take effect.
spec fn is_unanswered_or_disobeyed() -> Bool {
  Bridge.status called and not last Bridge.status returned :ok(_)
    or Bridge.send called and not last Bridge.send returned :accepted
    or last Bridge.send(command) returned :accepted
      and (is_left_in(:on) or command is :sleep and is_left_in(:awake))
}

// After a cancel, Stet allows 5 seconds for cleaning up, and each call may take nearly one.
spec fn fits_in_cleanup() -> Bool { Bridge.send.calls.size + Bridge.status.calls.size <= 5 }

// The bridge was left in this mode, which is asleep unless powering down failed. With none, it
// didn't answer the last status.
spec fn is_shut_down_to(reported: Mode?) -> Bool {
  match reported {
    some(mode) => is_left_in(mode) and (mode == :asleep or power_down failed _)
    none => is_status_fresh() and Bridge.status called and not last Bridge.status returned :ok(_)
  }
}

// ## A transfer of whole writes

spec fn command_sent(at: Int) -> Command { Bridge.send.calls[at].args.command }

// What a bridge reports if these writes reach it intact, after its checksum was cleared.
spec fn expected_checksum(writes: [PageWrite]) -> u32 { crc.crc32_of(0, pages.bytes_of(writes)) }

// If the last command was a write, the bridge has since reported that it used up its address.
spec fn is_last_write_taken() -> Bool {
  not (last Bridge.send(command) returned _ and command is :write(_))
    or is_status_fresh() and last Bridge.status returned :ok(status) and status.address is none
}

// Once it was cleared, and again after each write, the bridge's checksum was that of the writes so
// far. A transfer reads the status before each command and after the last.
spec fn has_matched_after_each(writes: [PageWrite]) -> Bool {
  Bridge.status.calls.size == 2 + 2 * writes.size and every count in 0..=writes.size {
    Bridge.status.calls[1 + 2 * count].result is :ok(status)
      and status.checksum == expected_checksum(writes[..count])
  }
}

// The latest commands cleared the checksum, and then sent each of these writes once, in order,
// after its own address. The bridge then reported that it was on, with the checksum of just those
// bytes.
spec fn has_delivered_whole(writes: [PageWrite]) -> Bool {
  start = Bridge.send.calls.size - 2 * writes.size - 1
  start >= 0
    and command_sent(start) is :clear_checksum
    and every at, write in writes {
      command_sent(start + 2 * at + 1) == :set_page(write.address)
        and command_sent(start + 2 * at + 2) == :write(write.bytes)
    }
    and is_left_in(:on)
    and has_reported(expected_checksum(writes))
}

// The bridge was on at every status, and was sent nothing but these writes.
spec fn is_undisturbed_whole(writes: [PageWrite]) -> Bool {
  Bridge.send.calls.size == 1 + 2 * writes.size
    and every Bridge.status returned answer { answer is :ok(status) and status.mode == :on }
}

// ## A transfer in pieces

// Every status that was answered said that the bridge was on, and no command changed its mode.
spec fn has_stayed_on() -> Bool {
  every Bridge.send(command) returned _ { command is :clear_checksum | :set_page(_) | :write(_) }
    and every Bridge.status returned answer {
      if answer is :ok(status) { status.mode == :on }
    }
}

spec fn no_piece_was_damaged() -> Bool {
  every PieceSender.settle failed problem { problem is not :wrong_checksum(_) }
}

// The last command was this piece's write. The bridge then reported that it was on, that it had
// used up its address, and that it had this checksum.
spec fn has_taken(piece: PageWrite, checksum: u32) -> Bool {
  last Bridge.send(command) returned _
    and command == :write(piece.bytes)
    and is_left_in(:on)
    and last Bridge.status returned :ok(status)
    and status.address is none
    and has_reported(checksum)
}

// The last call was a status, which said that the bridge was on and had the later checksum. Or else
// there was nothing to send, and nothing has changed.
spec fn is_confirmed_if_sent(earlier: u32, later: u32) -> Bool {
  is_left_in(:on) and has_reported(later)
    or Bridge.send never called and Bridge.status never called and later == earlier
}

// The pieces give the picture's value to each pixel that the write could have run on to, and touch
// no other.
spec fn Panel.redraws_past(self, write: PageWrite, pieces: [PageWrite]) -> Bool {
  every x: Int, y: Int {
    pages.pixel_written(pieces, x, y)
      == if @picture.resolution.has_pixel(x, y) and write.could_run_on_to(x, y) {
        some(@picture.is_lit_on_bridge(x, y, @mounting))
      } else {
        none
      }
  }
}

// The latest commands were a transfer of these writes in pieces. The claims in pieces.stet say what
// it sent and checked.
spec fn has_delivered_in_pieces(writes: [PageWrite]) -> Bool {
  last Panel.transfer_in_pieces(_, sent, _) returned _
    and sent == writes
    and is_left_in(:on)
    and (has_reported(expected_checksum(writes)) or not no_piece_was_damaged())
}

// There was just one transfer, and the bridge stayed on.
spec fn is_undisturbed_in_pieces() -> Bool {
  Panel.transfer_in_pieces.calls.size == 1 and has_stayed_on()
}

// ## A drawing, whole or in pieces

// These two say what fits the way that the panel draws, whole or in pieces.
spec fn Panel.has_delivered(self, writes: [PageWrite]) -> Bool {
  if @longest_write is none { has_delivered_whole(writes) } else { has_delivered_in_pieces(writes) }
}

spec fn Panel.is_undisturbed(self, writes: [PageWrite]) -> Bool {
  if @longest_write is none { is_undisturbed_whole(writes) } else { is_undisturbed_in_pieces() }
}

// The last delivery had the panel's whole picture, or else just these changes to a confirmed one.
// This is as much of `has_drawn` as `Panel.draw` can claim. The picture has already been changed
// when it's called, so it can name the changes, but not the picture that they were made to.
spec fn has_sent_picture_or(changes: [PageWrite], panel: Panel) -> Bool {
  last Panel.deliver(_, writes) returned _
    and (panel.picture.is_drawn_by(writes, panel.mounting)
      or panel.is_confirmed and panel.is_undisturbed(writes) and writes == changes)
}

// What was delivered leaves a viewer seeing this picture the right way up. Either it has every
// pixel, or the bridge still held the earlier picture, and it has every pixel that differs.
// Each public drawing claims this, since it knows the earlier picture. It follows from
// `has_sent_picture_or`, once the changes are known to turn that picture into this one.
spec fn has_drawn(picture: Frame, earlier: Panel) -> Bool {
  last Panel.deliver(_, writes) returned _
    and earlier.has_delivered(writes)
    and (picture.is_drawn_by(writes, earlier.mounting)
      or earlier.is_confirmed
        and earlier.is_undisturbed(writes)
        and picture.follows_from(earlier.picture, writes, earlier.mounting))
}
