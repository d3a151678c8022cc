// Turns a frame into the bridge's writes, and applies writes to a frame.
part of frame

// Whether the bridge has to light its own pixel (x, y) for a viewer to see this frame.
internal spec fn Frame.is_lit_on_bridge(self, x: Int, y: Int, mounting: Mounting) -> Bool {
  Resolution { width, height } = @resolution
  @resolution.has_pixel(x, y) and match mounting {
    :upright => @is_lit(x, y)
    :upside_down => @is_lit(width - 1 - x, height - 1 - y)
  }
}

// Whether these writes leave a panel showing this frame, whatever it showed before.
internal spec fn Frame.is_drawn_by(self, writes: [PageWrite], mounting: Mounting) -> Bool {
  every x: Int, y: Int {
    if @resolution.has_pixel(x, y) {
      pixel_written(writes, x, y) == some(@is_lit_on_bridge(x, y, mounting))
    }
  }
}

// Whether making these writes on a panel that shows `earlier` leaves it showing this frame.
internal spec fn Frame.follows_from(
  self,
  earlier: Frame,
  writes: [PageWrite],
  mounting: Mounting,
) -> Bool {
  @resolution == earlier.resolution and every x: Int, y: Int {
    if @resolution.has_pixel(x, y) {
      @is_lit_on_bridge(x, y, mounting)
        == (pixel_written(writes, x, y) else earlier.is_lit_on_bridge(x, y, mounting))
    }
  }
}

// Splits a region into one write for each of the bridge's pages that it touches, from the top down.
internal fn Frame.page_writes(self, region: Region, mounting: Mounting) -> List<PageWrite> {
  require @resolution.has_region(region)

  spec target = @resolution.on_bridge(region, mounting)

  claim every write in result { write.is_inside(@resolution) }

  // No write touches a pixel outside the region.
  claim every write in result {
    every x: Int, y: Int {
      if write.covers(x, y) { target.has_pixel(x, y) }
    }
  }

  // Each pixel of the region is in the write for its page, with the value that it has here.
  claim every x: Int, y: Int {
    if target.has_pixel(x, y) {
      at = y / 8 - target.y / 8
      at < result.size
        and result[at].covers(x, y)
        and result[at].lights(x, y) == @is_lit_on_bridge(x, y, mounting)
    }
  }

  // No page is written twice.
  claim every at, write in result { write.address.page == target.y / 8 + at }

  // So together they copy the region, and nothing else.
  claim every x: Int, y: Int {
    pixel_written(result, x, y)
      == if target.has_pixel(x, y) { some(@is_lit_on_bridge(x, y, mounting)) } else { none }
  } by {
    pages.only_write_wins(result, y / 8 - target.y / 8, x, y)
  }

  var writes = List<PageWrite>()
  if region.width == 0 or region.height == 0 { return writes }
  placed = @resolution.on_bridge(region, mounting)
  last_row = placed.y + placed.height - 1
  for page in placed.y / rows_per_page..last_row / rows_per_page + 1 {
    writes.push(@page_write(placed, page, mounting))
  }

  writes
}

internal fn Frame.all_page_writes(self, mounting: Mounting) -> List<PageWrite> {
  claim every write in result { write.is_inside(@resolution) }
  claim @is_drawn_by(result, mounting)

  @page_writes(@resolution.whole(), mounting)
}

// The writes that turn the earlier frame into this one, from the bridge's top page down and then
// from its left.
internal fn Frame.changes_from(self, earlier: Frame, mounting: Mounting) -> List<PageWrite> {
  require earlier.resolution == @resolution

  claim every write in result { write.is_inside(@resolution) }
  claim @follows_from(earlier, result, mounting)

  var writes = List<PageWrite>()
  for page in 0..@resolution.page_count() {
    invariant every x: Int, y: Int {
      if @resolution.has_pixel(x, y) {
        (pixel_written(writes, x, y) else earlier.is_lit_on_bridge(x, y, mounting))
          == if y / 8 < page {
            @is_lit_on_bridge(x, y, mounting)
          } else {
            earlier.is_lit_on_bridge(x, y, mounting)
          }
      }
    }

    added = @page_changes(earlier, page, mounting)
    prove every x: Int, y: Int {
      pixel_written(writes + added, x, y)
        == (pixel_written(added, x, y) else pixel_written(writes, x, y))
    } by {
      pages.later_writes_win(writes, added, x, y)
    }

    writes.append(added)
  }

  writes
}

fn Frame.page_changes(self, earlier: Frame, page: Size, mounting: Mounting) -> List<PageWrite> {
  require earlier.resolution == @resolution, page < @resolution.page_count()

  claim every write in result { write.is_inside(@resolution) }

  // They give the page's pixels the values that they have here, and leave out none that differs.
  claim every x: Int, y: Int {
    if @resolution.has_pixel(x, y) {
      match pixel_written(result, x, y) {
        some(is_lit) => y / 8 == page and is_lit == @is_lit_on_bridge(x, y, mounting)
        none => y / 8 != page
          or earlier.is_lit_on_bridge(x, y, mounting) == @is_lit_on_bridge(x, y, mounting)
      }
    }
  }

  (was, now) = (earlier.page_from(page, 0, mounting), @page_from(page, 0, mounting))
  runs = changed_runs(was.bytes, now.bytes)
  var writes = List<PageWrite>()
  for at, run in runs {
    invariant every x: Int, y: Int {
      match pixel_written(writes, x, y) {
        some(is_lit) => now.covers(x, y) and is_lit == now.lights(x, y)
        none => not now.covers(x, y)
          or every done in 0..at { not (runs[done].start <= x < runs[done].end) }
      }
    }

    writes.push(now.part(run.start, run.end))
  }

  writes
}

// This frame's pixels in the write's page, from where the write ends to the bridge's right edge.
internal fn Frame.rest_of_page(self, write: PageWrite, mounting: Mounting) -> PageWrite {
  claim result.bytes.is_empty() or result.is_inside(@resolution)
  claim every x: Int, y: Int {
    result.covers(x, y) == (@resolution.has_pixel(x, y) and write.could_run_on_to(x, y))
  }

  claim every x: Int, y: Int {
    if result.covers(x, y) { result.lights(x, y) == @is_lit_on_bridge(x, y, mounting) }
  }

  // The driver only makes writes that fit. That would be a `proved require`, but one can't pass
  // through the closure that a drawing gives to `with_recovery`, so it's checked here.
  if not write.fits(@resolution) { panic("a write lies inside its panel") }
  @page_from(write.address.page, write.address.column + write.bytes.size, mounting)
}

// All the visible rows of one of the bridge's pages, from this column to its right edge.
fn Frame.page_from(self, page: Size, column: Size, mounting: Mounting) -> PageWrite {
  require page < @resolution.page_count(), column <= @resolution.width

  rows = rows_between(0, @resolution.height - page * rows_per_page)
  @write_at(Address { page, column, rows }, @resolution.width - column, mounting)
}

// The part of a region that lies in one page. Both are in the bridge's coordinates.
fn Frame.page_write(self, region: Region, page: Size, mounting: Mounting) -> PageWrite {
  require @resolution.has_region(region), page < @resolution.page_count()

  claim result.address.page == page and result.address.column == region.x
  claim result.bytes.size == region.width
  claim every row in 0..8 {
    has_row(result.address.rows, row) == (region.y <= page * 8 + row < region.y + region.height)
  }

  claim every x: Int, y: Int {
    result.covers(x, y) == (region.has_pixel(x, y) and y / 8 == page)
  }

  claim every x: Int, y: Int {
    if result.covers(x, y) { result.lights(x, y) == @is_lit_on_bridge(x, y, mounting) }
  }

  top = region.y - page * rows_per_page
  rows = rows_between(top, top + region.height)
  @write_at(Address { page, column: region.x, rows }, region.width, mounting)
}

// The write of this frame's pixels that starts at this address, and is this many columns wide.
fn Frame.write_at(self, address: Address, width: Size, mounting: Mounting) -> PageWrite {
  require address.page < @resolution.page_count(), address.column + width <= @resolution.width

  claim result.address == address and result.bytes.size == width
  claim every x: Int, y: Int {
    if result.covers(x, y) and @resolution.has_pixel(x, y) {
      result.lights(x, y) == @is_lit_on_bridge(x, y, mounting)
    }
  }

  Address { page, column, rows } = address
  bytes = match mounting {
    :upright => @pages[page][column..column + width].map(byte => byte & rows)
    :upside_down => List.filled_by(width, at => @turned_byte(page, column + at) & rows)
  }

  PageWrite { address, bytes }
}

// One column of a page of an upside-down panel. Unless the height is a multiple of 8, its rows come
// from two of the frame's pages.
fn Frame.turned_byte(self, page: Size, column: Int) -> u8 {
  require page < @resolution.page_count(), 0 <= column < @resolution.width

  claim every row in 0..8 {
    if page * 8 + row < @resolution.height {
      has_row(result, row) == @is_lit_on_bridge(column, page * 8 + row, :upside_down)
    }
  }

  // The frame's pixel that goes in the page's top row.
  (x, y) = (@resolution.width - 1 - column, @resolution.height - 1 - page * rows_per_page)
  above = if y >= rows_per_page { @pages[y / rows_per_page - 1][x] } else { 0 }
  rows_upward(@pages[y / rows_per_page][x], above, y % rows_per_page)
}

// Changes the frame as the write changes the panel.
internal fn Frame.apply(edit self, write: PageWrite) {
  require write.fits(@resolution)

  claim @resolution == old @resolution
  claim every x: Int, y: Int {
    if @resolution.has_pixel(x, y) {
      @is_lit(x, y) == if write.covers(x, y) { write.lights(x, y) } else { (old self).is_lit(x, y) }
    }
  }

  Address { page, column, rows } = write.address
  overlay(edit @pages[page][column..column + write.bytes.size], write.bytes, rows)
}

internal fn Frame.apply_all(edit self, writes: [PageWrite]) {
  proved require every write in writes { write.fits(@resolution) }

  claim @resolution == old @resolution
  claim @follows_from(old self, writes, :upright)

  for write in writes { @apply(write) }
}
