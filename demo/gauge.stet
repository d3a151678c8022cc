// A level gauge. It draws its outline once, and then sends only the parts that change.
import displaybridge { Frame, Panel, Region, Resolution }

pub const resolution = Resolution { width: 56, height: 12 }

const outline = Region { x: 0, y: 0, width: 48, height: 12 }
const inside = Region { x: 1, y: 1, width: 46, height: 10 }
const bar = Region { x: 2, y: 2, width: 44, height: 8 }
const low_lamp = Region { x: 51, y: 4, width: 4, height: 4 }

pub type Percent = Int where 0 <= it <= 100

pub fn picture(level: Percent) -> Frame {
  var frame = Frame.new(resolution)
  frame.fill(outline)
  frame.fill(inside, is_lit: false)
  frame.fill(Region { ..bar, width: bar.width * level / 100 })
  frame.fill(low_lamp, is_lit: level < 20)
  frame
}

pub fn start() -> Panel {
  var panel = Panel.new(resolution)
  panel.show(picture(0))
  panel
}

pub fn show_level(edit panel: Panel, level: Percent) {
  frame = picture(level)
  var update = panel.begin_update()
  for region in [bar, low_lamp] {
    update.add(frame, region) catch refusal {
      update.cancel()
      fail refusal
    }
  }

  panel.commit(take update)
}
