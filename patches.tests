import ./pages { Address }

test "each patch is written in its turn, with its own pixels" {
  resolution = Resolution { width: 3, height: 10 }
  var lit = Frame.new(resolution), picture = Frame.new(resolution)
  lit.fill(resolution.whole())
  patches = [
    Patch.new(lit, Region { x: 0, y: 0, width: 2, height: 3 }),
    Patch.new(Frame.new(resolution), Region { x: 1, y: 0, width: 2, height: 1 }),
  ]

  mounting = each(Mounting.all)
  expect apply_patches(edit picture, patches, mounting) == match mounting {
    :upright => [
      PageWrite { address: Address { page: 0, column: 0, rows: 0x07 }, bytes: [0x07, 0x07] },
      PageWrite { address: Address { page: 0, column: 1, rows: 0x01 }, bytes: [0x00, 0x00] },
    ]
    :upside_down => [
      PageWrite { address: Address { page: 0, column: 1, rows: 0x80 }, bytes: [0x80, 0x80] },
      PageWrite { address: Address { page: 1, column: 1, rows: 0x03 }, bytes: [0x03, 0x03] },
      PageWrite { address: Address { page: 1, column: 0, rows: 0x02 }, bytes: [0x00, 0x00] },
    ]
  }

  expect "{picture}" == "#..\n##.\n##." + "\n...".repeat(7)
}
