// Drives a monochrome panel through a serial-to-panel bridge chip.

pub module

part bridge, failures, protocol

import ./frame
import ./geometry
import ./pages

pub type Address = pages.Address
pub type Length = geometry.Length

pub type Frame = frame.Frame
pub type OutsidePanel = geometry.OutsidePanel
pub type Region = geometry.Region
pub type Resolution = geometry.Resolution

// The driver for one panel. Make one for each bridge, and send that bridge nothing else.
pub unique type Panel { pub readonly resolution: Resolution }

// Sends nothing, so it can't fail.
pub fn Panel.new(resolution: Resolution) -> Panel { Panel { resolution } }

// Wakes the bridge and switches the display on, from whichever mode it's in.
pub fn Panel.switch_on(edit self) fails Problem uses Bridge {
  power_up(read_status().mode)
  _ = confirm(:on)
}

// Switches the display off and puts the bridge to sleep.
pub fn Panel.sleep(edit self) fails Problem uses Bridge { power_down() }

// Reads back the bridge's mode and checksum.
pub fn Panel.status(edit self) -> Status fails Problem uses Bridge { read_status() }
