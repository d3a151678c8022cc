const narrow = Resolution { width: 3, height: 10 }

test "a pixel is one bit of its page, with the top row lowest" {
  var frame = Frame.new(narrow)
  frame.set(0, 0)
  frame.set(1, 7)
  frame.set(2, 9)
  expect frame.pages == [[0x01, 0x80, 0x00], [0x00, 0x00, 0x02]]

  frame.set(1, 7, is_lit: false)
  expect frame.is_lit(0, 0) and not frame.is_lit(1, 7)
}

test "filling changes just the region" {
  var frame = Frame.new(Resolution { width: 4, height: 3 })
  frame.fill(frame.resolution.whole())
  frame.fill(Region { x: 1, y: 1, width: 2, height: 2 }, is_lit: false)
  expect "{frame}" == "####\n#..#\n#..#"
}

test "a region that crosses the edge fills nothing" {
  var frame = Frame.new(narrow)
  region = Region { x: 1, y: 0, width: 3, height: 1 }
  expect frame.fill(region) fails OutsidePanel { region, resolution: narrow }
  expect frame == Frame.new(narrow)
}

test "a frame's checksum is the CRC-32 of its pages in order" {
  // These bytes are "123456789", whose CRC-32 is the standard's check value.
  frame = Frame {
    resolution: Resolution { width: 3, height: 24 },
    pages: [['1', '2', '3'], ['4', '5', '6'], ['7', '8', '9']],
  }

  expect frame.checksum() == 0xcbf4_3926
}
