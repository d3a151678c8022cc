// A simulated bridge, for the tests of programs that use this package.
//
// It has its own rules for modes, its own pixels and its own CRC, and shares none of the driver's,
// so that one mistake can't be in both.

// A test that says `with displaybridge` gets a bridge with a 128x64 panel.
with Bridge = replaceable(SimulatedBridge.new(Resolution { width: 128, height: 64 }))

pub shared type SimulatedBridge {
  pub readonly resolution: Resolution,
  pub readonly mode: Mode = :asleep,
  pub readonly address: Address? = none,
  pub readonly checksum: u32 = 0,
  pub readonly rejected: List<Command> = [],  // Every command that it has rejected, in order.
  pixels: List<Bool>,                         // Row by row.
}

pub fn SimulatedBridge.new(resolution: Resolution) -> SimulatedBridge {
  SimulatedBridge { resolution, pixels: List.filled(resolution.width * resolution.height, false) }
}

// What someone looking at the panel sees, which is nothing unless the display is on.
pub fn SimulatedBridge.screen(self) -> Frame {
  var screen = Frame.new(@resolution)
  if @mode != :on { return screen }
  for at, is_lit in @pixels {
    screen.set(at % @resolution.width, at / @resolution.width, is_lit)
  }

  screen
}

pub SimulatedBridge is Bridge {
  fn send(edit self, command: Command) -> Bridge.send {
    if not @accepts(command) {
      @rejected.push(command)
      return :rejected
    }

    @obey(command)
    :accepted
  }

  fn status(self) -> Bridge.status {
    :ok(Status { mode: @mode, address: @address, checksum: @checksum })
  }
}

fn SimulatedBridge.accepts(self, command: Command) -> Bool {
  match command {
    :wake => @mode == :asleep
    :display_on | :sleep => @mode == :awake
    :display_off | :clear_checksum => @mode == :on
    :set_page(to) =>
      @mode == :on and to.page * 8 < @resolution.height and to.column < @resolution.width
    :write(bytes) =>
      @mode == :on and @address is some(to) and to.column + bytes.size <= @resolution.width
  }
}

fn SimulatedBridge.obey(edit self, command: Command) {
  match command {
    :wake => @mode = :awake
    :display_on => @mode = :on
    :display_off => {
      @mode = :awake
      @address = none
    }
    :sleep => @fall_asleep()
    :clear_checksum => @checksum = 0
    :set_page(address) => @address = address
    :write(bytes) => {
      address = @address.take() else panic("a write is only accepted with an address")
      for at, byte in bytes { @store(address, at, byte) }
    }
  }
}

// Puts the bridge to sleep now, as a dip in its power would.
pub fn SimulatedBridge.fall_asleep(edit self) {
  @mode = :asleep
  @address = none
  @checksum = 0
  for edit pixel in @pixels { pixel = false }
}

fn SimulatedBridge.store(edit self, address: Address, offset: Int, byte: u8) {
  @checksum = add_to_crc32(@checksum, byte)
  for row in 0..8 {
    y = address.page * 8 + row
    if y < @resolution.height and ((address.rows >> row) & 1) == 1 {
      @pixels[y * @resolution.width + address.column + offset] = ((byte >> row) & 1) == 1
    }
  }
}

fn add_to_crc32(checksum: u32, byte: u8) -> u32 {
  var register = ~checksum ^ u32(byte)
  for _ in 0..8 {
    register = (register >> 1) ^ (if (register & 1) == 1 { 0xedb8_8320 } else { 0 })
  }

  ~register
}
