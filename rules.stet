// The terms that the claims about commands are written in. None of this is compiled.
part of displaybridge

// What the chip permits in each mode. It's kept apart from `required_mode`, which it checks.
spec fn permits(status: Status, command: Command) -> Bool {
  match status.mode {
    :asleep => command is :wake
    :awake => command is :display_on | :sleep
    :on => command is :display_off | :clear_checksum | :set_page(_)
      or command is :write(_) and status.address is not none
  }
}

// No command has been sent since the status was last read.
spec fn is_status_fresh() -> Bool {
  after Bridge.send returned _ { Bridge.status called }
}

spec fn is_permitted_now(command: Command) -> Bool {
  is_status_fresh() and last Bridge.status returned :ok(status) and permits(status, command)
}

// An address is within the panel, and so is every byte that's written at the bridge's address.
spec fn stays_inside(command: Command, resolution: Resolution) -> Bool {
  match command {
    :set_page(to) => has_rows_inside(to, resolution) and to.column < resolution.width
    :write(bytes) => last Bridge.status returned :ok(status)
      and status.address is some(to)
      and has_rows_inside(to, resolution)
      and to.column + bytes.size <= resolution.width
    else => true
  }
}

// The last page may be only partly visible, so the address's rows matter as well as its page.
spec fn has_rows_inside(address: Address, resolution: Resolution) -> Bool {
  address.page * 8 < resolution.height and every row in 0..8 {
    if pages.has_row(address.rows, row) { address.page * 8 + row < resolution.height }
  }
}

// The last call to the bridge was a status, and it reported this mode.
spec fn is_left_in(mode: Mode) -> Bool {
  is_status_fresh() and last Bridge.status returned :ok(status) and status.mode == mode
}

spec fn command_sent(at: Int) -> Command { Bridge.send.calls[at].args.command }
