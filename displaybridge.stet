// Drives a monochrome panel through a serial-to-panel bridge chip.

pub module

part bridge

import ./frame
import ./geometry
import ./pages

pub type Address = pages.Address
pub type Length = geometry.Length

pub type Frame = frame.Frame
pub type OutsidePanel = geometry.OutsidePanel
pub type Region = geometry.Region
pub type Resolution = geometry.Resolution
