const meter = Resolution { width: 20, height: 12 }

test "a partly visible page counts as a page" {
  expect [1, 8, 9, 64].map(height => Resolution { width: 1, height }.page_count()) == [1, 1, 2, 8]
}

test "a region may touch each edge, but not cross it" {
  expect meter.has_region(meter.whole())
  expect meter.has_region(Region { x: 19, y: 11, width: 1, height: 1 })
  expect meter.has_region(Region { x: 20, y: 12, width: 0, height: 0 })
  expect not meter.has_region(Region { x: 19, y: 11, width: 2, height: 1 })
  expect not meter.has_region(Region { x: 19, y: 11, width: 1, height: 2 })

  far = each(-1, Int.min_value(), Int.max_value())
  expect not meter.has_region(Region { x: far, y: 0, width: 1, height: 1 })
  expect not meter.has_region(Region { x: 0, y: far, width: 1, height: 1 })
}

test "upside down, a region lies as far from the bridge's bottom right as from the top left" {
  region = Region { x: 1, y: 2, width: 4, height: 3 }
  expect meter.on_bridge(region, :upside_down) == Region { x: 15, y: 7, width: 4, height: 3 }
  expect meter.on_bridge(region, :upright) == region
  expect meter.on_bridge(meter.whole(), :upside_down) == meter.whole()
}

test "a refusal names the region and the panel" {
  refusal = OutsidePanel { region: Region { x: 18, y: 2, width: 4, height: 3 }, resolution: meter }
  expect "{refusal}" == "the 4x3 region at (18, 2) doesn't fit a 20x12 panel"
}
