// The calls that a test makes on a panel.
import displaybridge { Frame, Panel, Region, Update }
import ./pictures { patched, speckled }

pub fn add_or_panic(edit update: Update, frame: Frame, region: Region) {
  update.add(frame, region) catch e { panic("{e}") }
}

pub type Call = switch_on | show | show_changes | show_region | commit | sleep | status

pub fn perform(call: Call, edit panel: Panel) {
  match call {
    :switch_on => panel.switch_on()
    :show => panel.show(speckled(1))
    :show_changes => panel.show_changes(speckled(1))
    :show_region => panel.show_region(speckled(1), Region { x: 1, y: 5, width: 2, height: 6 })
    :commit => panel.commit(panel.begin_update())
    :sleep => panel.sleep()
    :status => _ = panel.status()
  }
}

pub type Way = show | show_changes | show_regions | commit | restore

// Draws the regions, each from a frame of its own, and returns the picture that should result.
pub fn draw(edit panel: Panel, way: Way, regions: [Region]) -> Frame {
  sources = List.filled_by(regions.size, at => speckled(u8(at + 1), panel.picture.resolution))
  var picture = copy panel.picture
  for at, region in regions { picture = patched(picture, sources[at], region) }
  match way {
    :show => panel.show(picture)
    :show_changes => panel.show_changes(picture)
    :show_regions => for at, region in regions { panel.show_region(sources[at], region) }
    :commit => {
      var update = panel.begin_update()
      for at, region in regions { add_or_panic(edit update, sources[at], region) }
      panel.commit(take update)
    }
    :restore => {
      picture = panel.picture
      panel.sleep()
      panel.switch_on()
    }
  }

  picture
}
