// A picture in the host's memory, laid out in pages as the bridge keeps it.
import ./geometry { OutsidePanel, Region, Resolution, rows_per_page }

pub type Frame { pub readonly resolution: Resolution, pages: List<List<u8>> }
  claim @pages.size == @resolution.page_count()
  claim every page in @pages { page.size == @resolution.width }

// A frame with every pixel dark.
pub fn Frame.new(resolution: Resolution) -> Frame {
  claim result.resolution == resolution

  dark_page = List.filled(resolution.width, u8(0))
  Frame { resolution, pages: List.filled(resolution.page_count(), dark_page) }
}

pub fn Frame.is_lit(self, x: Int, y: Int) -> Bool {
  require @resolution.has_pixel(x, y)

  has_row(@pages[y / rows_per_page][x], y % rows_per_page)
}

pub fn Frame.set(edit self, x: Int, y: Int, is_lit: Bool = true) {
  require @resolution.has_pixel(x, y)

  edit byte = @pages[y / rows_per_page][x]
  row = u8(1) << (y % rows_per_page)
  byte = if is_lit { byte | row } else { byte & ~row }
}

// Lights every pixel of a region, or darkens it.
pub fn Frame.fill(edit self, region: Region, is_lit: Bool = true) fails OutsidePanel {
  if not @resolution.has_region(region) { fail OutsidePanel { region, resolution: @resolution } }
  for y in region.y..region.y + region.height {
    for x in region.x..region.x + region.width { @set(x, y, is_lit) }
  }
}

// One line for each row, with # for a lit pixel and . for a dark one.
Frame is Shown {
  fn text(self) -> Text {
    var text = ""
    for y in 0..@resolution.height {
      if y > 0 { text.push('\n') }
      for x in 0..@resolution.width {
        text.push(if @is_lit(x, y) { '#' } else { '.' })
      }
    }

    text
  }
}

pub Frame is Equal

fn has_row(byte: u8, row: Int) -> Bool {
  require 0 <= row < rows_per_page

  ((byte >> row) & 1) == 1
}
