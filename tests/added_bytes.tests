// Bytes that noise adds to a write run on past its end, into columns that it wasn't meant for.
import displaybridge { Bridge, Frame, Mounting, Panel, Region, SimulatedBridge }
import ./helpers { Addition, NoisyLink, block, wide_meter, with_lit }

with Bridge = SimulatedBridge.new(wide_meter)

// A panel that has drawn a dark frame, in 32 writes.
fn dark_panel(mounting: Mounting = :upright) -> Panel {
  var panel = Panel.new(wide_meter, longest_write: 32, mounting: mounting)
  panel.show(Frame.new(wide_meter))
  panel
}

test "bytes that are added to a piece of a change leave no wrong column" {
  var panel = dark_panel(), link = NoisyLink.new()
  link.add(1, Addition { after: 1, bytes: each<List<u8>>([0x00], [0xff, 0xff, 0xff]) })
  with Bridge = edit link { panel.show_changes(with_lit([block])) }
  expect Bridge.screen() == with_lit([block])
  expect Bridge.writes[32..].all(write => write.address.page == 0 and write.address.column >= 20)
}

test "beside a damaged region, the screen gets the picture's pixels and not the frame's" {
  region = Region { x: 20, y: 2, width: 4, height: 3 }
  (mounting, on_bridge) =
    each((Mounting.upright, region), (Mounting.upside_down, Region { ..region, x: 104, y: 59 }))

  var panel = dark_panel(mounting), link = NoisyLink.new()
  link.add(1, Addition { after: 1, bytes: [0xff] })
  with Bridge = edit link { panel.show_region(with_lit([wide_meter.whole()]), region) }
  expect Bridge.screen() == with_lit([on_bridge]) and panel.picture == with_lit([region])
}
