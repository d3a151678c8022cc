// The calls that a test makes on a panel, as data, so that it can generate them or try each one.
import displaybridge { Frame, Panel, Region, Update }
import ./pictures { Areas, Corners, patched, region_of, speckled }

// A region, and the seed of the speckled frame that its pixels come from.
pub data Stamp { seed: u8, corners: Corners }
pub type Stamps = List<Stamp> where it.size <= 8

pub type Call =
  | switch_on
  | sleep
  | status
  | show(u8, Stamps)      // The speckled frame of this seed, with the stamps on it.
  | show_changes(Stamps)  // The panel's picture, with the stamps on it.
  | show_region(Stamp)
  | commit(Stamps)
  | cancel(Stamps)

pub fn perform(call: Call, edit panel: Panel) {
  resolution = panel.picture.resolution
  match call {
    :switch_on => panel.switch_on()
    :sleep => panel.sleep()
    :status => _ = panel.status()
    :show(seed, stamps) => panel.show(stamped(speckled(seed, resolution), stamps))
    :show_changes(stamps) => panel.show_changes(stamped(panel.picture, stamps))
    :show_region(stamp) =>
      panel.show_region(speckled(stamp.seed, resolution), region_of(stamp.corners, resolution))
    :commit(stamps) => panel.commit(update_of(panel, stamps))
    :cancel(stamps) => update_of(panel, stamps).cancel()
  }
}

pub fn perform_all(calls: [Call], edit panel: Panel) {
  for call in calls { perform(call, edit panel) }
}

// A slow model of what the calls make of the picture, whether or not they reach the bridge.
pub fn picture_after(calls: [Call], earlier: Frame) -> Frame {
  var picture = copy earlier
  for call in calls {
    match call {
      :switch_on | :sleep | :status | :cancel(_) => {}
      :show(seed, stamps) => picture = stamped(speckled(seed, earlier.resolution), stamps)
      :show_changes(stamps) | :commit(stamps) => picture = stamped(picture, stamps)
      :show_region(stamp) => picture = stamped(picture, [stamp])
    }
  }

  picture
}

// Runs a test with one of each call that reaches the bridge, for a `meter`.
pub fn each_call() -> Call {
  each<Call>(
    :switch_on,
    :show(1, []),
    :show_changes([Stamp { seed: 1, corners: Corners { left: 0, right: 6, top: 0, bottom: 20 } }]),
    :show_region(Stamp { seed: 1, corners: Corners { left: 1, right: 3, top: 5, bottom: 11 } }),
    :commit([]),
    :sleep,
    :status,
  )
}

// Runs a test with each way to draw, for a panel that's showing `speckled(0)`. Every area gets the
// pixels of a frame of its own, except in the last way, which just restores the picture.
pub fn each_drawing(areas: Areas) -> List<Call> {
  stamps: Stamps = List.filled_by(areas.size, at => Stamp { seed: u8(at + 1), corners: areas[at] })
  each<List<Call>>(
    [:show(0, stamps)],
    [:show_changes(stamps)],
    stamps.map(stamp => Call.show_region(stamp)),
    [:commit(stamps)],
    [:sleep, :switch_on],
  )
}

pub fn add_or_panic(edit update: Update, frame: Frame, region: Region) {
  update.add(frame, region) catch e { panic("{e}") }
}

fn update_of(panel: Panel, stamps: [Stamp]) -> Update {
  resolution = panel.picture.resolution
  var update = panel.begin_update()
  for stamp in stamps {
    add_or_panic(
      edit update,
      speckled(stamp.seed, resolution),
      region_of(stamp.corners, resolution),
    )
  }

  update
}

fn stamped(picture: Frame, stamps: [Stamp]) -> Frame {
  resolution = picture.resolution
  var result = copy picture
  for stamp in stamps {
    result = patched(result, speckled(stamp.seed, resolution), region_of(stamp.corners, resolution))
  }

  result
}
