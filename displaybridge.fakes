// A simulated bridge, for the tests of programs that use this package.
//
// It has its own rules for modes, its own pixels and its own CRC, and shares none of the driver's,
// so that one mistake can't be in both.
import sim

// A test that says `with displaybridge` gets a bridge with a 128x64 panel.
with Bridge = replaceable(SimulatedBridge.new(Resolution { width: 128, height: 64 }))

pub shared type SimulatedBridge {
  pub readonly resolution: Resolution,
  pub readonly mode: Mode = :asleep,
  pub readonly address: Address? = none,
  pub readonly checksum: u32 = 0,
  pub readonly rejected: List<Command> = [],  // Every command that it has rejected, in order.
  pub readonly writes: List<TakenWrite> = [],  // Every write that it has taken, in order.
  pub is_connected: Bool = true,  // While this is false, every call returns `:link_down`.
  pub longest_write: Size? = none,  // It rejects a write of more bytes than this.
  pixels: List<Bool>,  // Row by row.

  // Each planned fault is due when one of these counts reaches its number.
  commands_sent: Int = 0,
  bytes_received: Int = 0,
  sleeps_after: Set<Int> = Set(),
  sleeps_during: Set<Int> = Set(),
  lost_commands: Set<Int> = Set(),
  lost_answers: Set<Int> = Set(),
  flips_by_byte: Map<Int, u8> = Map(),
}

pub data TakenWrite { address: Address, length: Size }

// Counts from now, so 1 is the next.
pub type Nth = Size where it >= 1

pub fn SimulatedBridge.new(resolution: Resolution) -> SimulatedBridge {
  SimulatedBridge { resolution, pixels: List.filled(resolution.width * resolution.height, false) }
}

// What someone looking at the panel sees, which is nothing unless the display is on.
pub fn SimulatedBridge.screen(self) -> Frame {
  var screen = Frame.new(@resolution)
  if @mode != :on { return screen }
  for at, is_lit in @pixels {
    screen.set(at % @resolution.width, at / @resolution.width, is_lit)
  }

  screen
}

// Flips these bits in the nth byte of pixels that's written. The damaged byte goes on the screen
// and into the checksum. Like the other faults, it happens once, and several can be planned.
pub fn SimulatedBridge.corrupt_byte(edit self, nth: Nth = 1, flips: u8 = 0xff) {
  @flips_by_byte[@bytes_received + nth] = flips
}

// Puts the bridge to sleep now, as a dip in its power would.
pub fn SimulatedBridge.fall_asleep(edit self) {
  @mode = :asleep
  @address = none
  @checksum = 0
  for edit pixel in @pixels { pixel = false }
}

// Falls asleep once it has handled the nth command, so that the next status says so.
pub fn SimulatedBridge.fall_asleep_after_command(edit self, nth: Nth) {
  @sleeps_after.add(@commands_sent + nth)
}

// Falls asleep just as the nth command arrives, too late for a status to give any warning.
pub fn SimulatedBridge.fall_asleep_during_command(edit self, nth: Nth) {
  @sleeps_during.add(@commands_sent + nth)
}

// Loses the nth command before it arrives. It still counts as a command for the other faults.
pub fn SimulatedBridge.lose_command(edit self, nth: Nth) {
  @lost_commands.add(@commands_sent + nth)
}

// Handles the nth command as usual, and then loses its answer.
pub fn SimulatedBridge.lose_answer(edit self, nth: Nth) { @lost_answers.add(@commands_sent + nth) }

pub SimulatedBridge is Bridge {
  fn send(edit self, command: Command) -> Bridge.send {
    if @is_link_down() { return :link_down }
    @commands_sent += 1
    if @sleeps_during.has(@commands_sent) { @fall_asleep() }
    answer = if @lost_commands.has(@commands_sent) { :link_down } else { @handle(command) }
    if @sleeps_after.has(@commands_sent) { @fall_asleep() }
    if @lost_answers.has(@commands_sent) { :link_down } else { answer }
  }

  fn status(self) -> Bridge.status {
    if @is_link_down() { return :link_down }
    :ok(Status { mode: @mode, address: @address, checksum: @checksum })
  }
}

// Inside `simulate`, the link also drops out for single calls.
fn SimulatedBridge.is_link_down(self) -> Bool { not @is_connected or sim.should_fail("link") }

fn SimulatedBridge.handle(edit self, command: Command) -> Bridge.send {
  if not @accepts(command) {
    @rejected.push(command)
    return :rejected
  }

  @obey(command)
  :accepted
}

fn SimulatedBridge.accepts(self, command: Command) -> Bool {
  match command {
    :wake => @mode == :asleep
    :display_on | :sleep => @mode == :awake
    :display_off | :clear_checksum => @mode == :on
    :set_page(to) => @mode == :on and @is_inside(to)
    :write(bytes) => @mode == :on
      and @address is some(to)
      and to.column + bytes.size <= @resolution.width
      and not (@longest_write is some(longest) and bytes.size > longest)
  }
}

// The last page may be only partly visible, so the address's rows matter as well as its page.
fn SimulatedBridge.is_inside(self, address: Address) -> Bool {
  rows_left = @resolution.height - address.page * 8
  address.column < @resolution.width
    and rows_left > 0
    and (rows_left >= 8 or (address.rows >> rows_left) == 0)
}

fn SimulatedBridge.obey(edit self, command: Command) {
  match command {
    :wake => @mode = :awake
    :display_on => @mode = :on
    :display_off => {
      @mode = :awake
      @address = none
    }
    :sleep => @fall_asleep()
    :clear_checksum => @checksum = 0
    :set_page(address) => @address = address
    :write(bytes) => {
      address = @address.take() else panic("a write is only accepted with an address")
      @writes.push(TakenWrite { address, length: bytes.size })
      for at, byte in bytes { @store(address, at, byte) }
    }
  }
}

fn SimulatedBridge.store(edit self, address: Address, offset: Int, sent: u8) {
  @bytes_received += 1
  byte = sent ^ (@flips_by_byte.get(@bytes_received) else 0)
  @checksum = add_to_crc32(@checksum, byte)
  for row in 0..8 {
    y = address.page * 8 + row
    if ((address.rows >> row) & 1) == 1 {
      @pixels[y * @resolution.width + address.column + offset] = ((byte >> row) & 1) == 1
    }
  }
}

fn add_to_crc32(checksum: u32, byte: u8) -> u32 {
  var register = ~checksum ^ u32(byte)
  for _ in 0..8 {
    register = (register >> 1) ^ (if (register & 1) == 1 { 0xedb8_8320 } else { 0 })
  }

  ~register
}
