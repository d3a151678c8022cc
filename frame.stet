// The picture that a program draws on. It's laid out in pages, as the bridge keeps it.
part frame_writes

import ./changes { changed_runs }
import ./geometry { Mounting, OutsidePanel, Region, Resolution, rows_per_page }
import ./pages { Address, PageWrite, checksum_of, has_row, overlay, pixel_written, rows_between }
import ./pages { rows_upward }

pub type Frame { pub readonly resolution: Resolution, pages: List<List<u8>> }
  claim @pages.size == @resolution.page_count()
  claim every page in @pages { page.size == @resolution.width }

// A frame with every pixel dark.
pub fn Frame.new(resolution: Resolution) -> Frame {
  claim result.resolution == resolution
  claim every x: Int, y: Int {
    if resolution.has_pixel(x, y) { not result.is_lit(x, y) }
  }

  dark_page = List.filled(resolution.width, u8(0))
  Frame { resolution, pages: List.filled(resolution.page_count(), dark_page) }
}

pub fn Frame.is_lit(self, x: Int, y: Int) -> Bool {
  require @resolution.has_pixel(x, y)

  has_row(@pages[y / rows_per_page][x], y % rows_per_page)
}

pub fn Frame.set(edit self, x: Int, y: Int, is_lit: Bool = true) {
  require @resolution.has_pixel(x, y)

  claim @resolution == old @resolution
  claim every any_x: Int, any_y: Int {
    if @resolution.has_pixel(any_x, any_y) {
      @is_lit(any_x, any_y)
        == if any_x == x and any_y == y { is_lit } else { (old self).is_lit(any_x, any_y) }
    }
  }

  edit byte = @pages[y / rows_per_page][x]
  row = u8(1) << (y % rows_per_page)
  byte = if is_lit { byte | row } else { byte & ~row }
}

// Lights every pixel of a region, or darkens it.
pub fn Frame.fill(edit self, region: Region, is_lit: Bool = true) fails OutsidePanel {
  claim @resolution == old @resolution
  claim fails == not @resolution.has_region(region)
  claim if fails { identical(self, old self) }
  claim if succeeds {
    every x: Int, y: Int {
      if @resolution.has_pixel(x, y) {
        @is_lit(x, y) == if region.has_pixel(x, y) { is_lit } else { (old self).is_lit(x, y) }
      }
    }
  }

  if not @resolution.has_region(region) { fail OutsidePanel { region, resolution: @resolution } }
  for y in region.y..region.y + region.height {
    for x in region.x..region.x + region.width {
      invariant every any_x: Int, any_y: Int {
        if @resolution.has_pixel(any_x, any_y) {
          is_done = region.has_pixel(any_x, any_y) and (any_y < y or any_y == y and any_x < x)
          @is_lit(any_x, any_y) == if is_done { is_lit } else { (old self).is_lit(any_x, any_y) }
        }
      }

      @set(x, y, is_lit)
    }
  }
}

// The checksum that the bridge reports once it has received this whole frame intact, for a panel
// that's mounted this way up.
pub fn Frame.checksum(self, mounting: Mounting = :upright) -> u32 {
  checksum_of(@all_page_writes(mounting))
}

// One line for each row, with # for a lit pixel and . for a dark one.
Frame is Shown {
  fn text(self) -> Text {
    var text = ""
    for y in 0..@resolution.height {
      if y > 0 { text.push('\n') }
      for x in 0..@resolution.width {
        text.push(if @is_lit(x, y) { '#' } else { '.' })
      }
    }

    text
  }
}

pub Frame is Equal
