// Drawing just the regions that have changed.
part of displaybridge

// Dirty regions that are waiting to be drawn together. Nothing is sent until the update is
// committed, and code that neither commits nor cancels it doesn't compile.
pub unique type Update { resolution: Resolution, writes: List<PageWrite> } must finish
  claim every write in @writes { write.is_inside(@resolution) }

pub fn Panel.begin_update(self) -> Update { Update { resolution: @picture.resolution, writes: [] } }

// Adds a region, with the pixels that the frame has there now. Where two overlap, the later wins.
pub fn Update.add(edit self, frame: Frame, region: Region) fails OutsidePanel | WrongResolution {
  check_resolution(@resolution, given: frame.resolution)
  if not @resolution.has_region(region) { fail OutsidePanel { region, resolution: @resolution } }
  @writes.append(frame.page_writes(region))
}

// Throws the update away, and leaves the panel as it is.
pub fn Update.cancel(take self) { Update { .. } = take self }

// Draws the update's regions, and brings the bridge up first if it isn't on.
pub fn Panel.commit(edit self, take update: Update) fails Failure | WrongResolution uses Bridge {
  claim if succeeds { is_left_in(:on) }

  Update { resolution, writes } = take update
  check_resolution(@picture.resolution, given: resolution)
  for write in writes { @picture.apply(write) }
  @draw(writes)
}

// Draws one region of a frame, as an update of its own.
pub fn Panel.show_region(edit self, frame: Frame, region: Region)
    fails Failure | OutsidePanel | WrongResolution uses Bridge {
  claim if succeeds { is_left_in(:on) }

  var update = @begin_update()
  update.add(frame, region) catch refusal {
    update.cancel()
    fail refusal
  }

  @commit(take update)
}
