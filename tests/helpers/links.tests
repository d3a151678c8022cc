// Faulty links, each of which a test puts between the driver and the simulated bridge.
import crc
import displaybridge { Address, Bridge, Command }
import tasks

// A lost request never reaches the bridge. After a lost reply, the bridge has done what was asked.
pub type Loss = request | reply

// A link that loses chosen calls. It counts commands and status reads together.
pub type LossyLink { calls: Int = 0, losses: Map<Int, Loss> = Map() }

pub fn LossyLink.new() -> LossyLink { LossyLink {} }

// Counts from now, so 1 is the next call.
pub fn LossyLink.lose(edit self, nth: Int, loss: Loss) { @losses[@calls + nth] = loss }

fn LossyLink.next_loss(edit self) -> Loss? {
  @calls += 1
  @losses.get(@calls)
}

pub LossyLink is Bridge {
  fn send(edit self, command: Command) -> Bridge.send {
    loss = @next_loss() else return Bridge.send(command)
    if loss == :reply { _ = Bridge.send(command) }
    :link_down
  }

  fn status(edit self) -> Bridge.status {
    if @next_loss() is none { Bridge.status() } else { :link_down }
  }
}

// A link on which every call takes this long.
pub data DelayedLink { delay: Duration }

pub DelayedLink is Bridge {
  fn send(self, command: Command) -> Bridge.send {
    if tasks.sleep(@delay) is :woke { Bridge.send(command) } else { :canceled }
  }

  fn status(self) -> Bridge.status {
    if tasks.sleep(@delay) is :woke { Bridge.status() } else { :canceled }
  }
}

// A link that puts its own address in place of the nth that it carries, or of every one.
pub data GarbledLink { address: Address, nth: Int?, carried: Int = 0 }

pub GarbledLink is Bridge {
  forward status

  fn send(edit self, command: Command) -> Bridge.send {
    :set_page(_) = command else return Bridge.send(command)
    @carried += 1
    Bridge.send(if @nth is none or @nth == @carried { :set_page(@address) } else { command })
  }
}

// A link that adds bytes to chosen writes.
pub type NoisyLink { writes: Int = 0, additions: Map<Int, Addition> = Map() }

// The bytes go after this many of the write's own, or at its end if it's shorter.
pub data Addition { after: Size, bytes: List<u8> }

pub fn NoisyLink.new() -> NoisyLink { NoisyLink {} }

// Counts from now, so 1 is the next write.
pub fn NoisyLink.add(edit self, nth: Int, addition: Addition) {
  @additions[@writes + nth] = addition
}

pub NoisyLink is Bridge {
  forward status

  fn send(edit self, command: Command) -> Bridge.send {
    :write(bytes) = command else return Bridge.send(command)
    @writes += 1
    addition = @additions.get(@writes) else return Bridge.send(command)
    at = min(addition.after, bytes.size)
    noisy = concat([bytes[..at], addition.bytes, bytes[at..]])

    // No driver could tell damage that leaves the checksum unchanged from a sound write.
    :ok(status) = Bridge.status() else return :link_down
    is_hidden = crc.crc32(status.checksum, noisy) == crc.crc32(status.checksum, bytes)
    Bridge.send(if is_hidden { command } else { :write(noisy) })
  }
}

// A link that swallows the nth write, and gives its own answer.
pub data SwallowedWrite { nth: Int, answer: Bridge.send }

pub SwallowedWrite is Bridge {
  forward status

  fn send(edit self, command: Command) -> Bridge.send {
    if command is :write(_) { @nth -= 1 }
    if command is :write(_) and @nth == 0 { @answer } else { Bridge.send(command) }
  }
}

// A link that has the nth write rejected, by a bridge that drops its address as it does so.
pub data ForgetfulLink { nth: Int }

pub ForgetfulLink is Bridge {
  forward status

  fn send(edit self, command: Command) -> Bridge.send {
    if command is :write(_) { @nth -= 1 }
    if command is not :write(_) or @nth != 0 { return Bridge.send(command) }
    for step in [Command.display_off, :display_on] { _ = Bridge.send(step) }
    :rejected
  }
}

// A link that panics in place of sending the nth command.
pub data PanickingLink { nth: Int }

pub PanickingLink is Bridge {
  forward status

  fn send(edit self, command: Command) -> Bridge.send {
    @nth -= 1
    if @nth == 0 { panic("the provider has a bug") }
    Bridge.send(command)
  }
}
