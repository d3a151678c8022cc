// Panels that have drawn their first picture, and what someone sees on them.
import displaybridge { Attempts, Bridge, Frame, Length, Mounting, Panel, SimulatedBridge }
import ./pictures { meter, speckled, turned, wide_meter }

// This only names the provider's type. Each helper uses the bridge of the test that calls it.
with Bridge = SimulatedBridge.new(meter)

pub fn panel_showing(
  frame: Frame,
  attempts: Attempts = 3,
  longest_write: Length? = none,
  mounting: Mounting = :upright,
) -> Panel {
  var panel = Panel.new(frame.resolution, attempts, longest_write, mounting)
  panel.show(frame)
  panel
}

// A `meter` that's showing `speckled(0)`.
pub fn running_panel(attempts: Attempts = 3, longest_write: Length? = none) -> Panel {
  panel_showing(speckled(0), attempts, longest_write)
}

// A `wide_meter` that's showing a dark frame.
pub fn dark_panel(
  attempts: Attempts = 3,
  longest_write: Length? = none,
  mounting: Mounting = :upright,
) -> Panel {
  panel_showing(Frame.new(wide_meter), attempts, longest_write, mounting)
}

pub type Longest = Int where 1 <= it <= 8

// What someone sees who is looking at a panel that's mounted this way.
pub fn seen(mounting: Mounting) -> Frame {
  match mounting {
    :upright => Bridge.screen()
    :upside_down => turned(Bridge.screen())
  }
}
