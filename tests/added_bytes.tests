// Bytes that noise adds to a write run on past its end, into columns that it wasn't meant for.
import displaybridge { Bridge, Failure, Length, Mounting, Region, Resolution, SimulatedBridge }
import ./helpers/calls { each_drawing, perform_all, picture_after }
import ./helpers/faults { LostCall, Noise, NthByte }
import ./helpers/links { Addition, LossyLink, NoisyLink }
import ./helpers/panels { Longest, dark_panel, panel_showing, seen }
import ./helpers/pictures { Areas, Side, block, speckled, wide_meter, with_lit }
import ./helpers/traffic { writes_during }

with Bridge = SimulatedBridge.new(wide_meter)

test "bytes that are added to a piece of a change leave no wrong column" {
  var panel = dark_panel(longest_write: 32), link = NoisyLink.new()
  link.add(1, Addition { after: 1, bytes: each<List<u8>>([0x00], [0xff, 0xff, 0xff]) })
  taken = writes_during(() => with Bridge = edit link { panel.show_changes(with_lit([block])) })
  expect Bridge.screen() == with_lit([block])
  expect taken.all(write => write.address.page == 0 and write.address.column >= 20)
}

test "beside a damaged region, the screen gets the picture's pixels and not the frame's" {
  region = Region { x: 20, y: 2, width: 4, height: 3 }
  (mounting, on_bridge) =
    each((Mounting.upright, region), (Mounting.upside_down, Region { ..region, x: 104, y: 59 }))

  var panel = dark_panel(longest_write: 32, mounting: mounting), link = NoisyLink.new()
  link.add(1, Addition { after: 1, bytes: [0xff] })
  with Bridge = edit link { panel.show_region(with_lit([wide_meter.whole()]), region) }
  expect Bridge.screen() == with_lit([on_bridge]) and panel.picture == with_lit([region])
}

test "each piece of the rest of the page has its own attempts, and costs only itself" {
  var panel = dark_panel(longest_write: 32), link = NoisyLink.new()
  for nth in [1, 2, 4, 5] { link.add(nth, Addition { after: 1, bytes: [0x81] }) }
  if each(true, false) {
    taken = writes_during(() => with Bridge = edit link { panel.show_changes(with_lit([block])) })
    expect taken.map(write => write.address.column) == [20, 20, 20, 24, 24, 24, 56, 88, 120]
    expect Bridge.screen() == with_lit([block])
  } else {
    link.add(6, Addition { after: 1, bytes: [0x81] })
    taken = writes_during(() => {
      with Bridge = edit link {
        expect panel.show_changes(with_lit([block])) fails Failure {
          problem: :wrong_checksum(_),
          mode: some(:asleep),
        }
      }
    })

    expect taken.size == 6
  }
}

type Noises = List<Noise> where it.size <= 8
type DamagedBytes = List<NthByte> where it.size <= 8
type LostCalls = List<LostCall> where it.size <= 8

test "whatever bytes are added to any drawing, it leaves the picture on the screen" (
  width: Side,
  height: Side,
  areas: Areas,
  longest: Longest,
  noises: Noises,
  damaged_bytes: DamagedBytes,
  lost_calls: LostCalls,
) {
  resolution = Resolution { width, height }
  (longest_write, mounting) = (each<Length?>(none, longest), each(Mounting.all))
  with Bridge = SimulatedBridge.new(resolution) {
    attempts = noises.size + damaged_bytes.size + lost_calls.size + 1
    var panel = panel_showing(speckled(0, resolution), attempts, longest_write, mounting)
    var noisy = NoisyLink.new(), lossy = LossyLink.new()
    for noise in noises {
      noisy.add(noise.nth, Addition { after: noise.after, bytes: noise.bytes })
    }

    for nth in damaged_bytes { Bridge.corrupt_byte(nth) }
    for lost in lost_calls { lossy.lose(lost.nth, lost.loss) }

    calls = each_drawing(areas)
    picture = picture_after(calls, panel.picture)
    with Bridge = edit noisy {
      with Bridge = edit lossy { perform_all(calls, edit panel) }
    }

    expect seen(mounting) == picture
    expect panel.picture == picture
  }
}
