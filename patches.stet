// The regions of an update. They're kept apart, and the frame's way up, until it's committed, since
// the panel that commits it decides where the bridge's pages divide each one.
import ./frame { Frame }
import ./geometry { Mounting, Region, Resolution }
import ./pages { PageWrite, pixel_written }

// A region, and the upright writes that hold its pixels.
pub type Patch { region: Region, writes: List<PageWrite> }
  claim every x: Int, y: Int {
    (pixel_written(@writes, x, y) is not none) == @region.has_pixel(x, y)
  }

pub fn Patch.new(source: Frame, region: Region) -> Patch {
  require source.resolution.has_region(region)

  claim result.is_inside(source.resolution)
  claim every x: Int, y: Int {
    result.pixel(x, y) == if region.has_pixel(x, y) { some(source.is_lit(x, y)) } else { none }
  }

  Patch { region, writes: source.page_writes(region, :upright) }
}

pub spec fn Patch.is_inside(self, resolution: Resolution) -> Bool {
  resolution.has_region(@region) and every write in @writes { write.is_inside(resolution) }
}

pub spec fn Patch.pixel(self, x: Int, y: Int) -> Bool? { pixel_written(@writes, x, y) }

// Whether these patches, applied in order, leave this pixel lit. It's none if they don't touch it.
pub spec fn pixel_patched(patches: [Patch], x: Int, y: Int) -> Bool? {
  last = patches.last() else return none
  last.pixel(x, y) else pixel_patched(patches[..patches.size - 1], x, y)
}

// Applies the patches in order, and returns the writes that do the same to the panel.
pub fn apply_patches(
  edit picture: Frame,
  take patches: List<Patch>,
  mounting: Mounting,
) -> List<PageWrite> {
  proved require every patch in patches { patch.is_inside(picture.resolution) }

  claim every write in result { write.is_inside(picture.resolution) }
  claim picture.follows_from(old picture, result, mounting)
  claim every x: Int, y: Int {
    if picture.resolution.has_pixel(x, y) {
      picture.is_lit(x, y) == (pixel_patched(old patches, x, y) else (old picture).is_lit(x, y))
    }
  }

  var writes = List<PageWrite>()
  for patch in take patches {
    added = patch.apply(edit picture, mounting)
    prove every x: Int, y: Int {
      pixel_written(writes + added, x, y)
        == (pixel_written(added, x, y) else pixel_written(writes, x, y))
    } by {
      pages.later_writes_win(writes, added, x, y)
    }

    writes.append(added)
  }

  writes
}

fn Patch.apply(take self, edit picture: Frame, mounting: Mounting) -> List<PageWrite> {
  proved require @is_inside(picture.resolution)

  claim every write in result { write.is_inside(picture.resolution) }
  claim picture.follows_from(old picture, result, mounting)
  claim every x: Int, y: Int {
    if picture.resolution.has_pixel(x, y) {
      picture.is_lit(x, y) == ((old self).pixel(x, y) else (old picture).is_lit(x, y))
    }
  }

  picture.apply_all(@writes)

  // A patch's writes are upright, so an upright panel can take them as they are. Upside down, the
  // bridge's pages divide the region elsewhere, so they're made again from the picture. That has
  // this patch's own pixels now, since the later patches haven't been applied yet.
  match mounting {
    :upright => take @writes
    :upside_down => picture.page_writes(@region, mounting)
  }
}
