import crc
import displaybridge { Attempts, Bridge, Command, Frame, Panel, Region, Resolution, Update }
import displaybridge { Address, Length, TakenWrite }
import random
import tasks

// Three pages, of which the last is only half visible.
pub const meter = Resolution { width: 6, height: 20 }

// Eight pages, which take 1,024 bytes.
pub const wide_meter = Resolution { width: 128, height: 64 }

// Four fully lit columns of the top page. As a drawing's first bytes, they make the checksum
// ffffffff, which dark columns then leave unchanged.
pub const block = Region { x: 20, y: 0, width: 4, height: 8 }

// The commands that the bridge has been sent, after the first `skipped` of them.
pub fn commands_sent(skipped: Size = 0) -> List<Command> {
  Bridge.send.calls[skipped..].map(call => call.args.command)
}

// The page, column and length of each write.
pub fn spans_of(writes: [TakenWrite]) -> List<(Int, Int, Int)> {
  writes.map(write => (write.address.page, write.address.column, write.length))
}

pub fn bytes_in(writes: [TakenWrite]) -> Int { writes.sum(write => write.length) }

pub fn expect_wake_before_display_on() {
  expect before Bridge.send(command) {
    command != :display_on or Bridge.send(:wake) returned :accepted
  }
}

// A frame of random pixels, which is the same for the same seed.
pub fn speckled(seed: u8, resolution: Resolution = meter) -> Frame {
  var frame = Frame.new(resolution), generator = random.new(seed)
  for y in 0..resolution.height {
    for x in 0..resolution.width { frame.set(x, y, generator.below(2) == 1) }
  }

  frame
}

// A dark frame with these regions lit.
pub fn with_lit(regions: [Region], resolution: Resolution = wide_meter) -> Frame {
  var frame = Frame.new(resolution)
  for region in regions { frame.fill(region) }
  frame
}

// The picture with one region taken from another frame, a pixel at a time.
pub fn patched(picture: Frame, source: Frame, region: Region) -> Frame {
  var result = copy picture
  for y in region.y..region.y + region.height {
    for x in region.x..region.x + region.width { result.set(x, y, source.is_lit(x, y)) }
  }

  result
}

// The frame after half a turn, a pixel at a time.
pub fn turned(frame: Frame) -> Frame {
  Resolution { width, height } = frame.resolution
  var result = Frame.new(frame.resolution)
  for y in 0..height {
    for x in 0..width {
      result.set(width - 1 - x, height - 1 - y, frame.is_lit(x, y))
    }
  }

  result
}

pub type Corners { left: u8, right: u8, top: u8, bottom: u8 }
pub type Areas = List<Corners> where it.size <= 6

pub fn region_of(corners: Corners, resolution: Resolution) -> Region {
  (left, right) = (corners.left % (resolution.width + 1), corners.right % (resolution.width + 1))
  (top, bottom) = (corners.top % (resolution.height + 1), corners.bottom % (resolution.height + 1))
  Region {
    x: min(left, right),
    y: min(top, bottom),
    width: (right - left).abs(),
    height: (bottom - top).abs(),
  }
}

pub fn add_or_panic(edit update: Update, frame: Frame, region: Region) {
  update.add(frame, region) catch e { panic("{e}") }
}

// A panel that's on, and showing `speckled(0)`.
pub fn running_panel(attempts: Attempts = 3, longest_write: Length? = none) -> Panel {
  var panel = Panel.new(meter, attempts, longest_write)
  panel.show(speckled(0))
  panel
}

pub type Call = switch_on | show | show_changes | show_region | commit | sleep | status

pub fn perform(call: Call, edit panel: Panel) {
  match call {
    :switch_on => panel.switch_on()
    :show => panel.show(speckled(1))
    :show_changes => panel.show_changes(speckled(1))
    :show_region => panel.show_region(speckled(1), Region { x: 1, y: 5, width: 2, height: 6 })
    :commit => panel.commit(panel.begin_update())
    :sleep => panel.sleep()
    :status => _ = panel.status()
  }
}

pub type Way = show | show_changes | show_regions | commit | restore

// Draws the regions, each from a frame of its own, and returns the picture that should result.
pub fn draw(edit panel: Panel, way: Way, regions: [Region]) -> Frame {
  sources = List.filled_by(regions.size, at => speckled(u8(at + 1), panel.picture.resolution))
  var picture = copy panel.picture
  for at, region in regions { picture = patched(picture, sources[at], region) }
  match way {
    :show => panel.show(picture)
    :show_changes => panel.show_changes(picture)
    :show_regions => for at, region in regions { panel.show_region(sources[at], region) }
    :commit => {
      var update = panel.begin_update()
      for at, region in regions { add_or_panic(edit update, sources[at], region) }
      panel.commit(take update)
    }
    :restore => {
      picture = panel.picture
      panel.sleep()
      panel.switch_on()
    }
  }

  picture
}

// A lost request never reaches the bridge. After a lost reply, the bridge has done what was asked.
pub type Loss = request | reply

// A link that loses chosen calls. It counts commands and status reads together.
pub type LossyLink { pub readonly calls: Int = 0, losses: Map<Int, Loss> = Map() }

pub fn LossyLink.new() -> LossyLink { LossyLink {} }

// Counts from now, so 1 is the next call.
pub fn LossyLink.lose(edit self, nth: Int, loss: Loss) { @losses[@calls + nth] = loss }

fn LossyLink.next_loss(edit self) -> Loss? {
  @calls += 1
  @losses.get(@calls)
}

pub LossyLink is Bridge {
  fn send(edit self, command: Command) -> Bridge.send {
    loss = @next_loss() else return Bridge.send(command)
    if loss == :reply { _ = Bridge.send(command) }
    :link_down
  }

  fn status(edit self) -> Bridge.status {
    if @next_loss() is none { Bridge.status() } else { :link_down }
  }
}

// A link on which every call takes this long.
pub data DelayedLink { delay: Duration }

pub DelayedLink is Bridge {
  fn send(self, command: Command) -> Bridge.send {
    if tasks.sleep(@delay) is :woke { Bridge.send(command) } else { :canceled }
  }

  fn status(self) -> Bridge.status {
    if tasks.sleep(@delay) is :woke { Bridge.status() } else { :canceled }
  }
}

// A link that replaces the nth address that it carries.
pub data GarbledOnce { address: Address, nth: Int = 1 }

pub GarbledOnce is Bridge {
  forward status

  fn send(edit self, command: Command) -> Bridge.send {
    :set_page(_) = command else return Bridge.send(command)
    @nth -= 1
    Bridge.send(if @nth == 0 { :set_page(@address) } else { command })
  }
}

// A link that adds bytes to chosen writes.
pub type NoisyLink { writes: Int = 0, additions: Map<Int, Addition> = Map() }

// The bytes go after this many of the write's own, or at its end if it's shorter.
pub data Addition { after: Size, bytes: List<u8> }

pub fn NoisyLink.new() -> NoisyLink { NoisyLink {} }

// Counts from now, so 1 is the next write.
pub fn NoisyLink.add(edit self, nth: Int, addition: Addition) {
  @additions[@writes + nth] = addition
}

pub NoisyLink is Bridge {
  forward status

  fn send(edit self, command: Command) -> Bridge.send {
    :write(bytes) = command else return Bridge.send(command)
    @writes += 1
    addition = @additions.get(@writes) else return Bridge.send(command)
    at = min(addition.after, bytes.size)
    noisy = concat([bytes[..at], addition.bytes, bytes[at..]])

    // No driver could tell damage that leaves the checksum unchanged from a sound write.
    :ok(status) = Bridge.status() else return :link_down
    is_hidden = crc.crc32(status.checksum, noisy) == crc.crc32(status.checksum, bytes)
    Bridge.send(if is_hidden { command } else { :write(noisy) })
  }
}

// A link that swallows the nth write, and gives its own answer.
pub data SwallowedWrite { nth: Int, answer: Bridge.send }

pub SwallowedWrite is Bridge {
  forward status

  fn send(edit self, command: Command) -> Bridge.send {
    if command is :write(_) { @nth -= 1 }
    if command is :write(_) and @nth == 0 { @answer } else { Bridge.send(command) }
  }
}
