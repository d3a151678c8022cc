// Drives a monochrome panel through a serial-to-panel bridge chip.

pub module

// A panic in the middle of a drawing would skip the recovery.
must only panic explicitly

part bridge, failures, pieces, protocol, recovery, rules, update

import crc
import ./frame
import ./geometry
import ./pages { PageWrite }
import ./patches { Patch, apply_patches, pixel_patched }

pub type Mounting = geometry.Mounting

pub type Address = pages.Address
pub type Frame = frame.Frame
pub type Length = geometry.Length
pub type OutsidePanel = geometry.OutsidePanel
pub type Region = geometry.Region
pub type Resolution = geometry.Resolution

// The driver for one panel. Make one for each bridge, and send that bridge nothing else.
pub unique type Panel {
  // What the panel should be showing. It's kept because the bridge forgets it in its sleep.
  pub readonly picture: Frame,

  // The picture stays the way up that the program gave it. Only the writes are turned.
  pub readonly mounting: Mounting,

  // Whether the last drawing was confirmed. Until one is, the bridge could be holding anything.
  is_confirmed: Bool = false,
  attempts: Attempts,
  longest_write: Length?,  // The most bytes in one write. With none, writes are sent whole.
}
  claim every pub method {
    before Bridge.send(command) { is_permitted_now(command) }
  }

  claim every pub method {
    before Bridge.send(command) { stays_inside(command, (old self).picture.resolution) }
  }

  claim every pub method {
    before Bridge.send(command) { command is not :write(_) or is_holding_sent_address() }
  }

  claim every pub method {
    before Bridge.send(command) { is_short_enough(command, (old self).longest_write) }
  }

  claim every pub method { @longest_write == (old self).longest_write }
  claim every pub method { @mounting == (old self).mounting }
  claim every pub method { @picture.resolution == (old self).picture.resolution }

  // Every call gets the panel's number of attempts, which never changes.
  claim every pub method {
    before with_recovery(attempts, _) { attempts == (old self).attempts }
  }

  claim every pub method {
    if succeeds or fails Failure(_) { with_recovery called }
  }

  claim every pub method { @attempts == (old self).attempts }

  // A picture only counts as confirmed from when it's drawn until something could have spoiled it.
  // Going toward sleep can't, since the next drawing finds the bridge off and sends everything.
  claim every pub method {
    if @is_confirmed {
      has_drawn(@picture, old self)
        or (old self).is_confirmed
          and identical(@picture, (old self).picture)
          and is_only_powering_down()
    }
  }

  // A call that's refused sends nothing and changes nothing.
  claim every pub method {
    if fails and not fails Failure { Bridge.send never called and identical(self, old self) }
  }

  // A failure gives the mode that the bridge was left in, unless the bridge didn't answer.
  claim every pub method {
    if fails Failure(failure) { is_shut_down_to(failure.mode) }
  }

// Starts with a dark picture. It sends nothing, so it can't fail. With `longest_write`, every
// drawing is sent in pieces of at most that many bytes. With `mounting: :upside_down`, every
// drawing is given half a turn on its way to the bridge.
pub fn Panel.new(
  resolution: Resolution,
  attempts: Attempts = 3,
  longest_write: Length? = none,
  mounting: Mounting = :upright,
) -> Panel {
  claim result.picture.resolution == resolution and not result.is_confirmed
  claim result.attempts == attempts and result.longest_write == longest_write
  claim result.mounting == mounting
  claim every x: Int, y: Int {
    if resolution.has_pixel(x, y) { not result.picture.is_lit(x, y) }
  }

  Panel { picture: Frame.new(resolution), mounting, attempts, longest_write }
}

// Brings the bridge up from whichever mode it's in, and restores the picture if it was lost.
pub fn Panel.switch_on(edit self) fails Failure uses Bridge {
  claim if succeeds { is_left_in(:on) }
  claim identical(@picture, old @picture)
  claim if succeeds { has_drawn(@picture, old self) }

  @draw([])
}

// Draws a whole frame, and brings the bridge up first if it isn't on.
pub fn Panel.show(edit self, frame: Frame) fails Failure | WrongResolution uses Bridge {
  claim if succeeds { is_left_in(:on) }
  claim if succeeds and (@longest_write is none or no_piece_was_damaged()) {
    has_reported(frame.checksum(@mounting))
  }

  claim (fails WrongResolution) == (frame.resolution != @picture.resolution)
  claim if frame.resolution == @picture.resolution { identical(@picture, frame) }
  claim if succeeds { has_drawn(frame, old self) }

  check_resolution(@picture.resolution, given: frame.resolution)
  @picture = frame
  @draw(@picture.all_page_writes(@mounting))
}

// Like `show`, but it only sends the columns that differ from the previous picture.
pub fn Panel.show_changes(edit self, frame: Frame) fails Failure | WrongResolution uses Bridge {
  claim if succeeds { is_left_in(:on) }
  claim (fails WrongResolution) == (frame.resolution != @picture.resolution)
  claim if frame.resolution == @picture.resolution { identical(@picture, frame) }
  claim if succeeds { has_drawn(frame, old self) }

  check_resolution(@picture.resolution, given: frame.resolution)
  changes = frame.changes_from(@picture, @mounting)
  @picture = frame
  @draw(changes)
}

// Switches the display off and puts the bridge to sleep.
pub fn Panel.sleep(edit self) fails Failure uses Bridge {
  claim if succeeds { is_left_in(:asleep) }
  claim identical(@picture, old @picture)

  with_recovery(@attempts, power_down)
}

// Reads back the bridge's mode and checksum.
pub fn Panel.status(edit self) -> Status fails Failure uses Bridge {
  claim identical(@picture, old @picture)
  claim if succeeds {
    Bridge.send never called and last Bridge.status returned :ok(status) and status == result
  }

  with_recovery(@attempts, read_status)
}

// Makes the panel show the picture, which `changes` have already been applied to. They're all that
// is sent, unless the bridge may have lost the rest.
fn Panel.draw(edit self, changes: [PageWrite]) fails Failure {
  claim identical(self, Panel { ..old self, is_confirmed: succeeds })
  claim if succeeds {
    last Panel.deliver(_, writes) returned _ and @has_delivered(writes)
  }

  claim if succeeds { has_sent_picture_or(changes, old self) }
  claim after Panel.deliver returned _ { Bridge.send never called }
  claim with_recovery called

  attempts = @attempts
  with_recovery(attempts, () => @draw_once(changes))
}

fn Panel.draw_once(edit self, changes: [PageWrite]) fails Problem | PieceFailure {
  claim identical(self, Panel { ..old self, is_confirmed: succeeds })
  claim if succeeds {
    last Panel.deliver(_, writes) returned _ and @has_delivered(writes)
  }

  claim if succeeds { has_sent_picture_or(changes, old self) }

  was_confirmed = replace(edit @is_confirmed, false)
  mode = read_status().mode
  power_up(mode)
  if was_confirmed and mode == :on {
    @deliver(changes)
  } else {
    @deliver(@picture.all_page_writes(@mounting))
  }

  @is_confirmed = true
}

// Sends the writes to a bridge that's on, in pieces if the panel has a longest write.
fn Panel.deliver(self, writes: [PageWrite]) fails Problem | PieceFailure {
  claim if succeeds { @has_delivered(writes) and @is_undisturbed(writes) }
  claim if succeeds and @longest_write is none { transfer(writes) returned _ }
  claim before PieceSender.retry_piece(sender) { sender.attempts == @attempts }

  match @longest_write {
    some(longest) => @transfer_in_pieces(writes, longest)
    none => transfer(writes)
  }
}

fn check_resolution(expected: Resolution, given: Resolution) fails WrongResolution {
  if given != expected { fail WrongResolution { expected, given } }
}
