// Drawing just the regions that have changed.
part of displaybridge

// Dirty regions that are waiting to be drawn together. Nothing is sent until the update is
// committed, and code that neither commits nor cancels it doesn't compile.
pub unique type Update { resolution: Resolution, patches: List<Patch> } must finish
  claim every patch in @patches { patch.is_inside(@resolution) }

// Whether the update lights this pixel. It's none if the pixel isn't in any of its regions.
pub spec fn Update.pixel(self, x: Int, y: Int) -> Bool? { pixel_patched(@patches, x, y) }

pub fn Panel.begin_update(self) -> Update {
  claim result.resolution == @picture.resolution
  claim every x: Int, y: Int { result.pixel(x, y) is none }

  Update { resolution: @picture.resolution, patches: [] }
}

// Adds a region, with the pixels that the frame has there now. Where two overlap, the later wins.
pub fn Update.add(edit self, frame: Frame, region: Region) fails OutsidePanel | WrongResolution {
  claim @resolution == old @resolution
  claim succeeds == (frame.resolution == @resolution and @resolution.has_region(region))
  claim every x: Int, y: Int {
    @pixel(x, y)
      == if succeeds and region.has_pixel(x, y) {
        some(frame.is_lit(x, y))
      } else {
        (old self).pixel(x, y)
      }
  }

  check_resolution(@resolution, given: frame.resolution)
  if not @resolution.has_region(region) { fail OutsidePanel { region, resolution: @resolution } }
  @patches.push(Patch.new(frame, region))
}

// Throws the update away, and leaves the panel as it is.
pub fn Update.cancel(take self) { Update { .. } = take self }

// Draws the update's regions, and brings the bridge up first if it isn't on.
pub fn Panel.commit(edit self, take update: Update) fails Failure | WrongResolution uses Bridge {
  claim if succeeds { is_left_in(:on) }
  claim (fails WrongResolution) == (update.resolution != @picture.resolution)

  // The picture gets all of the update's pixels and keeps its others, even if the drawing fails.
  claim if update.resolution == @picture.resolution {
    every x: Int, y: Int {
      if @picture.resolution.has_pixel(x, y) {
        @picture.is_lit(x, y) == (update.pixel(x, y) else (old @picture).is_lit(x, y))
      }
    }
  }

  claim if succeeds { has_drawn(@picture, old self) }

  Update { resolution, patches } = take update
  check_resolution(@picture.resolution, given: resolution)
  writes = apply_patches(edit @picture, patches, @mounting)
  @draw(writes)
}

// Draws one region of a frame, as an update of its own.
pub fn Panel.show_region(edit self, frame: Frame, region: Region)
    fails Failure | OutsidePanel | WrongResolution uses Bridge {
  claim if succeeds { is_left_in(:on) }

  spec is_valid =
    frame.resolution == (old @picture).resolution and frame.resolution.has_region(region)
  claim is_valid == (succeeds or fails Failure)

  // The picture gets the region's pixels and keeps its others, even if the drawing fails.
  claim if is_valid {
    every x: Int, y: Int {
      if frame.resolution.has_pixel(x, y) {
        @picture.is_lit(x, y)
          == if region.has_pixel(x, y) { frame.is_lit(x, y) } else { (old @picture).is_lit(x, y) }
      }
    }
  }

  claim if succeeds { has_drawn(@picture, old self) }

  var update = @begin_update()
  update.add(frame, region) catch refusal {
    update.cancel()
    fail refusal
  }

  @commit(take update)
}
