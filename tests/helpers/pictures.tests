// The sizes, regions and frames that the tests draw, and slow models of what drawing does to them.
import displaybridge { Frame, Region, Resolution }
import random

// Three pages, of which the last is only half visible.
pub const meter = Resolution { width: 6, height: 20 }

// Eight pages, which take 1,024 bytes.
pub const wide_meter = Resolution { width: 128, height: 64 }

// The width or height of a generated panel.
pub type Side = Int where 1 <= it <= 40

// A region that crosses the edges of pages, for each of those two sizes.
pub const digit = Region { x: 1, y: 5, width: 2, height: 6 }
pub const wide_digit = Region { x: 40, y: 20, width: 12, height: 16 }

// On a `wide_meter`, this is two pieces of 32.
pub const top_line = Region { x: 0, y: 0, width: 64, height: 1 }

// Four fully lit columns of the top page. As a drawing's first bytes, they make the checksum
// ffffffff, which dark columns then leave unchanged.
pub const block = Region { x: 20, y: 0, width: 4, height: 8 }
pub const corner_block = Region { ..block, x: 0 }

// A frame of random pixels, which is the same for the same seed.
pub fn speckled(seed: u8, resolution: Resolution = meter) -> Frame {
  var frame = Frame.new(resolution), generator = random.new(seed)
  for y in 0..resolution.height {
    for x in 0..resolution.width { frame.set(x, y, generator.below(2) == 1) }
  }

  frame
}

// A dark frame with these regions lit.
pub fn with_lit(regions: [Region], resolution: Resolution = wide_meter) -> Frame {
  var frame = Frame.new(resolution)
  for region in regions { frame.fill(region) }
  frame
}

// A dark frame with these pixels lit.
pub fn with_pixels(pixels: [(Int, Int)], resolution: Resolution = wide_meter) -> Frame {
  with_lit(pixels.map(((x, y)) => Region { x, y, width: 1, height: 1 }), resolution)
}

// The picture with one region taken from another frame, a pixel at a time.
pub fn patched(picture: Frame, source: Frame, region: Region) -> Frame {
  var result = copy picture
  for y in region.y..region.y + region.height {
    for x in region.x..region.x + region.width { result.set(x, y, source.is_lit(x, y)) }
  }

  result
}

// The frame after half a turn, a pixel at a time.
pub fn turned(frame: Frame) -> Frame {
  Resolution { width, height } = frame.resolution
  var result = Frame.new(frame.resolution)
  for y in 0..height {
    for x in 0..width {
      result.set(width - 1 - x, height - 1 - y, frame.is_lit(x, y))
    }
  }

  result
}

// The edges of a generated region. They wrap around, so that it fits a panel of any size.
pub data Corners { left: u8, right: u8, top: u8, bottom: u8 }
pub type Areas = List<Corners> where it.size <= 6

pub fn region_of(corners: Corners, resolution: Resolution) -> Region {
  (left, right) = (corners.left % (resolution.width + 1), corners.right % (resolution.width + 1))
  (top, bottom) = (corners.top % (resolution.height + 1), corners.bottom % (resolution.height + 1))
  Region {
    x: min(left, right),
    y: min(top, bottom),
    width: (right - left).abs(),
    height: (bottom - top).abs(),
  }
}
