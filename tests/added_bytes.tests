// Bytes that noise adds to a write run on past its end, into columns that it wasn't meant for.
import displaybridge { Bridge, Failure, Length, Mounting, Panel, Region, Resolution }
import displaybridge { SimulatedBridge, TakenWrite }
import ./helpers/calls { Call, each_drawing, perform_all, picture_after }
import ./helpers/faults { LostCall, Noise, NthByte }
import ./helpers/links { Addition, LossyLink, NoisyLink }
import ./helpers/panels { Longest, dark_panel, panel_showing, seen }
import ./helpers/pictures { Areas, Side, block, speckled, wide_meter, with_lit }
import ./helpers/traffic { bytes_in, spans_of, writes_during }

with Bridge = SimulatedBridge.new(wide_meter)

test "bytes that are added to a piece of a change leave no wrong column" {
  var panel = dark_panel(longest_write: 32), link = NoisyLink.new()
  link.add(1, Addition { after: 1, bytes: each<List<u8>>([0x00], [0xff, 0xff, 0xff]) })
  taken = writes_during(() => with Bridge = edit link { panel.show_changes(with_lit([block])) })
  expect Bridge.screen() == with_lit([block])
  expect taken.all(write => write.address.page == 0 and write.address.column >= 20)
}

test "beside a damaged region, the screen gets the picture's pixels and not the frame's" {
  region = Region { x: 20, y: 2, width: 4, height: 3 }
  (mounting, on_bridge) =
    each((Mounting.upright, region), (Mounting.upside_down, Region { ..region, x: 104, y: 59 }))

  var panel = dark_panel(longest_write: 32, mounting: mounting), link = NoisyLink.new()
  link.add(1, Addition { after: 1, bytes: [0xff] })
  with Bridge = edit link { panel.show_region(with_lit([wide_meter.whole()]), region) }
  expect Bridge.screen() == with_lit([on_bridge]) and panel.picture == with_lit([region])
}

test "the rest of the page follows the damaged write, and is cut from its left" {
  var panel = dark_panel(longest_write: 32)
  frame = with_lit([Region { ..block, height: 16 }])
  Bridge.corrupt_byte(1)
  taken = writes_during(() => panel.show_changes(frame))
  expect spans_of(taken)
    == [(0, 20, 4), (0, 20, 4), (0, 24, 32), (0, 56, 32), (0, 88, 32), (0, 120, 8), (1, 20, 4)]
  expect Bridge.screen() == frame
}

test "each piece of the rest of the page has its own attempts, and costs only itself" {
  var panel = dark_panel(longest_write: 32), link = NoisyLink.new()
  for nth in [1, 2, 4, 5] { link.add(nth, Addition { after: 1, bytes: [0x81] }) }
  if each(true, false) {
    taken = writes_during(() => with Bridge = edit link { panel.show_changes(with_lit([block])) })
    expect taken.map(write => write.address.column) == [20, 20, 20, 24, 24, 24, 56, 88, 120]
    expect Bridge.screen() == with_lit([block])
  } else {
    link.add(6, Addition { after: 1, bytes: [0x81] })
    taken = writes_during(() => {
      with Bridge = edit link {
        expect panel.show_changes(with_lit([block])) fails Failure {
          problem: :wrong_checksum(_),
          mode: some(:asleep),
        }
      }
    })

    expect taken.size == 6
  }
}

type Noises = List<Noise> where it.size <= 8
type DamagedBytes = List<NthByte> where it.size <= 8
type LostCalls = List<LostCall> where it.size <= 8

test "whatever bytes are added to any drawing, it leaves the picture on the screen" (
  width: Side,
  height: Side,
  areas: Areas,
  longest: Longest,
  noises: Noises,
  damaged_bytes: DamagedBytes,
  lost_calls: LostCalls,
) {
  resolution = Resolution { width, height }
  (longest_write, mounting) = (each<Length?>(none, longest), each(Mounting.all))
  with Bridge = SimulatedBridge.new(resolution) {
    attempts = noises.size + damaged_bytes.size + lost_calls.size + 1
    var panel = panel_showing(speckled(0, resolution), attempts, longest_write, mounting)
    var noisy = NoisyLink.new(), lossy = LossyLink.new()
    for noise in noises {
      noisy.add(noise.nth, Addition { after: noise.after, bytes: noise.bytes })
    }

    for nth in damaged_bytes { Bridge.corrupt_byte(nth) }
    for lost in lost_calls { lossy.lose(lost.nth, lost.loss) }

    calls = each_drawing(areas)
    picture = picture_after(calls, panel.picture)
    with Bridge = edit noisy {
      with Bridge = edit lossy { perform_all(calls, edit panel) }
    }

    expect seen(mounting) == picture
    expect panel.picture == picture
  }
}

test "a damaged piece costs itself and at most the rest of its page" (
  width: Side,
  height: Side,
  areas: Areas,
  longest: Longest,
  choice: u8,
) {
  resolution = Resolution { width, height }
  (calls, mounting) = (each_drawing(areas), each(Mounting.all))
  with Bridge = SimulatedBridge.new(resolution) {
    var panel = Panel.new(resolution, attempts: 2, longest, mounting)
    sound = writes_to_draw(edit panel, calls, damaged_byte: none)
    if sound.is_empty() { return }
    at = Int(choice) % sound.size
    damaged = sound[at]
    noisy = writes_to_draw(edit panel, calls, damaged_byte: bytes_in(sound[..at]) + 1)

    // The piece is tried again at once, and nothing else that a sound link takes is left out.
    expect noisy[..at + 2] == sound[..at + 1] + [damaged]
    var missing = copy sound[at + 1..], extra = List<TakenWrite>()
    for write in noisy[at + 2..] {
      if missing.first() == write { _ = missing.remove(0) } else { extra.push(write) }
    }

    expect missing.is_empty()
    end = damaged.address.column + damaged.length
    is_whole_picture = calls.any(call => call is :show(_, _) | :switch_on)
    expect bytes_in(extra) <= if is_whole_picture { 0 } else { width - end }
    for write in extra {
      expect write.address.page == damaged.address.page and write.address.column >= end
      expect write.length <= longest
    }
  }
}

// Starts from the same picture each time.
fn writes_to_draw(edit panel: Panel, calls: [Call], damaged_byte: Int?) -> List<TakenWrite> {
  panel.show(speckled(0, panel.picture.resolution))
  if damaged_byte is some(nth) { Bridge.corrupt_byte(nth) }
  writes_during(() => perform_all(calls, edit panel))
}
