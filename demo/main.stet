// Shows a gauge running down, on a stand-in for the chip whose panel is printed to the terminal.
import crc
import displaybridge { Bridge, Command, Frame, Status }
import ./gauge

// On real hardware, these two methods would talk to the chip over the serial link.
type TerminalBridge {
  pixels: Frame = Frame.new(gauge.resolution),
  state: Status = Status { mode: :asleep, address: none, checksum: 0 },
}

TerminalBridge is Bridge {
  fn send(edit self, command: Command) -> Bridge.send {
    match command {
      :wake | :display_off => @state.mode = :awake
      :display_on => @state.mode = :on
      :sleep => self = TerminalBridge {}
      :clear_checksum => @state.checksum = 0
      :set_page(address) => @state.address = address
      :write(bytes) => {
        address = @state.address.take() else return :rejected
        @state.checksum = crc.crc32(@state.checksum, bytes)
        for row in 0..8 {
          if ((address.rows >> row) & 1) == 0 { continue }
          for at, byte in bytes {
            @pixels.set(address.column + at, address.page * 8 + row, ((byte >> row) & 1) == 1)
          }
        }
      }
    }

    :accepted
  }

  fn status(self) -> Bridge.status { :ok(@state) }
}

fn main() {
  var bridge = TerminalBridge {}
  var panel = with Bridge = edit bridge { gauge.start() }
  for level in [90, 50, 10] {
    with Bridge = edit bridge { gauge.show_level(edit panel, level) }
    Console.print("{level}%, checksum {bridge.state.checksum.hex(8)}\n{bridge.pixels}\n")
  }

  with Bridge = edit bridge { panel.sleep() }
}
