// The size of a panel, and rectangles on it. Pixel (0, 0) is at the top left.

// The bridge divides a panel into pages of this many rows. Each column of a page is one byte, whose
// lowest bit is the top row.
pub const rows_per_page = 8

pub type Length = Size where it >= 1

pub data Resolution { width: Length, height: Length }

pub data Region { x: Int, y: Int, width: Size, height: Size }

// Which way up the panel is fixed. Upside down, the bridge's (0, 0) is at a viewer's bottom right.
pub type Mounting = upright | upside_down

// A region was refused because it reaches past the panel's edge.
pub data OutsidePanel { region: Region, resolution: Resolution }

Resolution is Shown {
  fn text(self) -> Text { "{@width}x{@height}" }
}

OutsidePanel is Shown {
  fn text(self) -> Text {
    Region { x, y, width, height } = @region
    "the {width}x{height} region at ({x}, {y}) doesn't fit a {@resolution} panel"
  }
}

// The number of pages. If the height isn't a multiple of 8, the last one is only partly visible.
pub fn Resolution.page_count(self) -> Size {
  claim (result - 1) * 8 < @height <= result * 8

  (@height + rows_per_page - 1) / rows_per_page
}

// The region that covers the whole panel.
pub fn Resolution.whole(self) -> Region {
  claim every x: Int, y: Int { result.has_pixel(x, y) == @has_pixel(x, y) }

  Region { x: 0, y: 0, width: @width, height: @height }
}

pub spec fn Region.has_pixel(self, x: Int, y: Int) -> Bool {
  @x <= x < @x + @width and @y <= y < @y + @height
}

pub fn Resolution.has_pixel(self, x: Int, y: Int) -> Bool { 0 <= x < @width and 0 <= y < @height }

pub fn Resolution.has_region(self, region: Region) -> Bool {
  claim result
    == (region.x >= 0
      and region.x + region.width <= @width
      and region.y >= 0
      and region.y + region.height <= @height)

  0 <= region.x <= @width - region.width and 0 <= region.y <= @height - region.height
}

// Where a region of the picture lies in the bridge's own coordinates.
pub fn Resolution.on_bridge(self, region: Region, mounting: Mounting) -> Region {
  require @has_region(region)

  claim @has_region(result)
  claim every x: Int, y: Int {
    result.has_pixel(x, y) == match mounting {
      :upright => region.has_pixel(x, y)
      :upside_down => region.has_pixel(@width - 1 - x, @height - 1 - y)
    }
  }

  match mounting {
    :upright => region
    :upside_down => Region {
      ..region,
      x: @width - region.width - region.x,
      y: @height - region.height - region.y,
    }
  }
}
