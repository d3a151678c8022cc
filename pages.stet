// Pixels in the form that the bridge takes them: a run of columns in one page.
import crc
import ./geometry { Length, Resolution, rows_per_page }

// Where a write goes. It starts at `column`, and changes only the page's rows whose bits are set in
// `rows`. That lets a region start or end in the middle of a page.
pub data Address { page: Size, column: Size, rows: u8 }

// One byte for each column, from the address rightward.
pub data PageWrite { address: Address, bytes: List<u8> }

pub fn PageWrite.fits(self, resolution: Resolution) -> Bool {
  @address.page < resolution.page_count() and @address.column + @bytes.size <= resolution.width
}

// Whether the write has some columns, and is all inside the panel. Unlike `fits`, this rules out
// the rows of the last page that lie below the panel's edge.
pub spec fn PageWrite.is_inside(self, resolution: Resolution) -> Bool {
  @fits(resolution) and @bytes.size > 0 and every row in 0..8 {
    if has_row(@address.rows, row) { @address.page * 8 + row < resolution.height }
  }
}

// Whether the write changes this pixel.
pub spec fn PageWrite.covers(self, x: Int, y: Int) -> Bool {
  y >= 0
    and y / 8 == @address.page
    and has_row(@address.rows, y % 8)
    and @address.column <= x < @address.column + @bytes.size
}

// Whether the write lights this pixel.
pub spec fn PageWrite.lights(self, x: Int, y: Int) -> Bool {
  @covers(x, y) and has_row(@bytes[x - @address.column], y % 8)
}

// Whether the pixel is in the write's page and past its end, where added bytes would land.
pub spec fn PageWrite.could_run_on_to(self, x: Int, y: Int) -> Bool {
  y >= 0 and y / 8 == @address.page and x >= @address.column + @bytes.size
}

// A write of just the bytes from `start` up to `end`, to the same places.
pub fn PageWrite.part(self, start: Size, end: Size) -> PageWrite {
  require start <= end <= @bytes.size

  claim result.address.page == @address.page and result.address.rows == @address.rows
  claim result.address.column == @address.column + start and result.bytes == @bytes[start..end]

  column = Size.of(@address.column + start) else panic("a write lies inside its panel")
  PageWrite { address: Address { ..@address, column }, bytes: copy @bytes[start..end] }
}

// Cuts the write from its left into pieces of this many bytes, of which the last may be shorter.
pub fn PageWrite.cut(self, longest: Length) -> List<PageWrite> {
  claim every piece in result { 1 <= piece.bytes.size <= longest }
  claim every at in 0..result.size - 1 { result[at].bytes.size == longest }
  claim every piece in result {
    piece.address.page == @address.page
      and piece.address.rows == @address.rows
      and piece.address.column + piece.bytes.size <= @address.column + @bytes.size
  }

  claim is_cut_from(result, self)

  var pieces = List<PageWrite>(), start: Size = 0
  while start < @bytes.size {
    invariant every at, piece in pieces {
      piece.bytes.size == longest or at == pieces.size - 1 and start == @bytes.size
    }

    // The pieces so far draw what the write does to the left of `start`, and nothing else.
    invariant every x: Int, y: Int {
      pixel_written(pieces, x, y)
        == if @covers(x, y) and x < @address.column + start { some(@lights(x, y)) } else { none }
    }

    end = min(start + longest, @bytes.size)
    pieces.push(@part(start, end))
    start = end
  }

  pieces
}

// Whether the pieces carry the same bytes as the write, and leave every pixel as it would.
pub spec fn is_cut_from(pieces: [PageWrite], write: PageWrite) -> Bool {
  bytes_of(pieces) == write.bytes and every x: Int, y: Int {
    pixel_written(pieces, x, y) == if write.covers(x, y) { some(write.lights(x, y)) } else { none }
  }
}

// Whether these writes, made in order, leave this pixel lit. It's none if they don't touch it.
pub spec fn pixel_written(writes: [PageWrite], x: Int, y: Int) -> Bool? {
  last = writes.last() else return none
  if last.covers(x, y) { last.lights(x, y) } else { pixel_written(writes[..writes.size - 1], x, y) }
}

pub proof fn later_writes_win(earlier: [PageWrite], later: [PageWrite], x: Int, y: Int) {
  claim pixel_written(earlier + later, x, y)
    == (pixel_written(later, x, y) else pixel_written(earlier, x, y))
}

// A pixel that only one write may cover is as that write leaves it.
pub proof fn only_write_wins(writes: [PageWrite], at: Int, x: Int, y: Int) {
  require every other, write in writes { other == at or not write.covers(x, y) }

  claim pixel_written(writes, x, y)
    == if 0 <= at < writes.size and writes[at].covers(x, y) {
      some(writes[at].lights(x, y))
    } else {
      none
    }
}

pub spec fn bytes_of(writes: [PageWrite]) -> [u8] { writes.flat_map(write => write.bytes) }

// What the bridge's checksum is after these writes, if it was cleared before them.
pub fn checksum_of(writes: [PageWrite]) -> u32 {
  claim result == crc.crc32_of(0, bytes_of(writes))

  var checksum: u32 = 0
  for write in writes { checksum = crc.crc32(checksum, write.bytes) }
  checksum
}

pub fn has_row(byte: u8, row: Int) -> Bool {
  require 0 <= row < rows_per_page

  // The top row is the lowest bit.
  claim result == ((byte & (u8(1) << row)) != 0)

  ((byte >> row) & 1) == 1
}

// The bits for a page's rows from `top` up to `bottom`, either of which may lie outside the page.
pub fn rows_between(top: Int, bottom: Int) -> u8 {
  claim every row in 0..8 { has_row(result, row) == (top <= row < bottom) }

  rows_above(bottom) & ~rows_above(top)
}

fn rows_above(row: Int) -> u8 {
  if row <= 0 { 0 } else if row >= rows_per_page { 0xff } else { (u8(1) << row) - 1 }
}

// Eight rows in reverse order: from `start` in this byte up to its top, and on into the byte above.
pub fn rows_upward(byte: u8, above: u8, start: Int) -> u8 {
  require 0 <= start < rows_per_page

  claim every row in 0..8 {
    has_row(result, row)
      == if row <= start { has_row(byte, start - row) } else { has_row(above, start - row + 8) }
  }

  both = (u16(byte) << rows_per_page) | u16(above)
  u8.wrap(both >> (start + 1)).reverse_bits()
}

// Copies these rows of each new byte over the column that it lines up with.
pub fn overlay(edit columns: [u8], new_bytes: [u8], rows: u8) {
  require columns.size == new_bytes.size

  claim every at, byte in columns { byte == blend((old columns)[at], new_bytes[at], rows) }

  for at, new_byte in new_bytes { columns[at] = blend(columns[at], new_byte, rows) }
}

fn blend(byte: u8, new_byte: u8, rows: u8) -> u8 {
  claim every row in 0..8 {
    has_row(result, row) == has_row(if has_row(rows, row) { new_byte } else { byte }, row)
  }

  (byte & ~rows) | (new_byte & rows)
}
