fn all_lit(resolution: Resolution) -> Frame {
  var frame = Frame.new(resolution)
  frame.fill(resolution.whole())
  frame
}

test "a region is split at the edges of pages" {
  frame = all_lit(Resolution { width: 5, height: 24 })
  expect frame.page_writes(Region { x: 2, y: 6, width: 2, height: 13 }, :upright) == [
    PageWrite { address: Address { page: 0, column: 2, rows: 0xc0 }, bytes: [0xc0, 0xc0] },
    PageWrite { address: Address { page: 1, column: 2, rows: 0xff }, bytes: [0xff, 0xff] },
    PageWrite { address: Address { page: 2, column: 2, rows: 0x07 }, bytes: [0x07, 0x07] },
  ]
}

test "an empty region needs no writes" {
  (width, height) = each((0, 3), (3, 0))
  expect Frame.new(narrow)
    .page_writes(Region { x: 0, y: 1, width, height }, each(Mounting.all))
    .is_empty()
}

test "the writes for any region of a small panel change exactly its pixels" {
  resolution = Resolution { width: 3, height: 19 }
  is_lit = each(true, false)
  (dark, lit) = (Frame.new(resolution), all_lit(resolution))
  (before, source) = if is_lit { (dark, lit) } else { (lit, dark) }
  for (x, width) in [(0, 1), (0, 3), (1, 1), (1, 2)] {
    for y in 0..=19 {
      for height in 0..=19 - y {
        region = Region { x, y, width, height }
        var written = copy before, filled = copy before
        for write in source.page_writes(region, :upright) { written.apply(write) }
        filled.fill(region, is_lit)
        expect written == filled
      }
    }
  }
}

test "upside down, a region is split at the edges of the bridge's pages" {
  // The frame's rows 0 to 2 are all in its first page, and become the bridge's rows 9 to 7.
  var frame = Frame.new(narrow)
  for (x, y) in [(0, 0), (1, 1), (1, 2), (0, 3), (2, 0)] { frame.set(x, y) }
  expect frame.page_writes(Region { x: 0, y: 0, width: 2, height: 3 }, :upside_down) == [
    PageWrite { address: Address { page: 0, column: 1, rows: 0x80 }, bytes: [0x80, 0x00] },
    PageWrite { address: Address { page: 1, column: 1, rows: 0x03 }, bytes: [0x01, 0x02] },
  ]
}

test "upside down, any one pixel goes to the opposite place, whatever the height" {
  resolution = Resolution { width: 3, height: each(1..=25) }
  for y in 0..resolution.height {
    for x in 0..3 {
      var frame = Frame.new(resolution), opposite = Frame.new(resolution)
      frame.set(x, y)
      opposite.set(2 - x, resolution.height - 1 - y)
      expect frame.all_page_writes(:upside_down) == opposite.all_page_writes(:upright)
      expect frame.checksum(:upside_down) == opposite.checksum()

      dark = Frame.new(resolution)
      expect frame.changes_from(dark, :upside_down) == opposite.changes_from(dark, :upright)
    }
  }
}
