// Long mixes of calls and faults, checked against a frame that's drawn a pixel at a time.
import displaybridge { Attempts, Bridge, Failure, Frame, Length, Mounting, Panel, SimulatedBridge }
import displaybridge { TakenWrite }
import ./helpers/calls { Call, Stamp, perform, picture_after }
import ./helpers/faults { Fault, LostCall, NthByte, inject, lose_command }
import ./helpers/links { LossyLink }
import ./helpers/panels { Longest, running_panel, seen }
import ./helpers/pictures { Corners, corner_block, meter, speckled }
import ./helpers/traffic { calls_before_pieces, expect_wake_before_display_on }

with Bridge = SimulatedBridge.new(meter)

type Step { faults: List<Fault>, call: Call }
type Steps = List<Step> where it.size <= 12

// Runs a test without pieces, with the smallest, and with ones that don't divide a page evenly.
fn each_longest_write() -> Length? { each<Length?>(none, 1, 4) }

// A panel whose bridge rejects any write that's too long.
fn strict_panel(attempts: Attempts, longest_write: Length?, mounting: Mounting) -> Panel {
  Bridge.longest_write = longest_write
  Panel.new(meter, attempts, longest_write, mounting)
}

// Makes the call on both the model and the panel, and returns its failure if it has one.
fn perform_on_both(call: Call, edit panel: Panel, edit model: Frame) -> Failure? {
  model = picture_after([call], model)
  perform(call, edit panel) catch Failure(failure) { return failure }
  none
}

fn expect_done(call: Call, model: Frame, mounting: Mounting) {
  match call {
    :sleep => expect Bridge.mode == :asleep
    :status | :cancel(_) => {}
    :switch_on | :show(_, _) | :show_changes(_) | :show_region(_) | :commit(_) =>
      expect Bridge.mode == :on and seen(mounting) == model
  }
}

test "whatever the bridge does, a call does its job or leaves a known mode" (steps: Steps) {
  mounting = each(Mounting.all)
  var panel = strict_panel(attempts: 2, each_longest_write(), mounting), model = Frame.new(meter)
  var faults = List<Fault>()
  for step in steps {
    Bridge.is_connected = true
    for fault in step.faults { inject(fault) }
    faults.extend(step.faults)

    if perform_on_both(step.call, edit panel, edit model) is some(failure) {
      expect failure.mode == if Bridge.is_connected { some(:asleep) } else { none }

      // It takes a fault to spoil each attempt.
      expect not Bridge.is_connected or faults.size >= 2
      expect not Bridge.is_connected or Bridge.mode == :asleep
    } else {
      expect_done(step.call, model, mounting)
    }

    expect panel.picture == model
  }

  expect Bridge.rejected.size <= faults.count(fault => fault is :sleep_during(_))
  expect_wake_before_display_on()
}

type LossyStep { lost_calls: List<LostCall>, faults: List<Fault>, call: Call }
type LossySteps = List<LossyStep> where it.size <= 12

test "with lost calls and a faulty bridge, a call does its job or reports the true mode" (
  steps: LossySteps,
) {
  mounting = each(Mounting.all)
  var panel = strict_panel(attempts: 2, each_longest_write(), mounting)
  var model = Frame.new(meter)
  var link = LossyLink.new()
  var mishaps = 0
  for step in steps {
    Bridge.is_connected = true
    for fault in step.faults { inject(fault) }
    for lost in step.lost_calls { link.lose(lost.nth, lost.loss) }
    mishaps += step.faults.size + step.lost_calls.size

    outcome = with Bridge = edit link { perform_on_both(step.call, edit panel, edit model) }
    if outcome is some(failure) {
      // It takes a mishap to spoil each attempt: at the call, at the shutdown and at the last
      // status.
      match failure.mode {
        some(:asleep) => expect Bridge.mode == :asleep and mishaps >= 2
        some(mode) => expect Bridge.mode == mode and mishaps >= 4
        none => expect not Bridge.is_connected or mishaps >= 6
      }
    } else {
      expect_done(step.call, model, mounting)
    }

    expect panel.picture == model
  }

  expect_wake_before_display_on()
}

fn simulate_calls(attempts: Attempts, longest_write: Length?, mounting: Mounting = :upright) {
  var panel = strict_panel(attempts, longest_write, mounting), model = Frame.new(meter)
  corners = Corners { left: 1, right: 3, top: 5, bottom: 11 }
  commit = Call.commit([
    Stamp { seed: 3, corners: Corners { left: 0, right: 2, top: 0, bottom: 20 } },
    Stamp { seed: 4, corners: Corners { left: 1, right: 6, top: 7, bottom: 17 } },
    Stamp { seed: 5, corners },
  ])

  region = Call.show_region(Stamp { seed: 2, corners })
  changes = Call.show_changes([Stamp { seed: 6, corners }])

  // The port's contract rules out a late request, since a serial link keeps its order.
  simulate(except: [:late_request], () => {
    for call in [Call.show(1, []), region, commit, changes, :sleep, :switch_on] {
      if perform_on_both(call, edit panel, edit model) is some(failure) {
        expect failure.mode is none or failure.mode == Bridge.mode
      } else {
        expect_done(call, model, mounting)
      }
    }
  })

  // Once the link is sound again, nothing that was asked for is missing.
  panel.switch_on()
  expect seen(mounting) == model and Bridge.rejected.is_empty()
}

test "whatever the link loses or delays, a call does its job or reports the true mode" {
  simulate_calls(attempts: each(1, 3), longest_write: none)
}

test "in pieces, whatever the link loses or delays, a call does its job or reports the true mode" {
  simulate_calls(attempts: each(1, 3), longest_write: 4)
}

test "upside down, whatever the link loses or delays, a call does its job or reports the true mode" {
  simulate_calls(attempts: 3, longest_write: each<Length?>(none, 4), mounting: :upside_down)
}

// With `is_stuck`, the bytes are ff ff ff ff and then zeros, which leave the checksum unchanged.
test "given enough attempts, only a damaged piece is ever taken twice" (
  damaged: List<NthByte>,
  lost_commands: List<LostCall>,
  lost_calls: List<LostCall>,
  longest: Longest,
  is_stuck: Bool,
) {
  with Bridge = SimulatedBridge.new(meter) {
    attempts = damaged.size + lost_commands.size + lost_calls.size + 1
    var panel = running_panel(attempts, longest_write: longest)
    pieces = copy Bridge.writes

    var frame = if is_stuck { Frame.new(meter) } else { speckled(1) }
    frame.fill(corner_block)

    // Each fault falls within the pieces, or after them.
    var link = LossyLink.new()
    for nth in damaged { Bridge.corrupt_byte(nth) }
    for lost in lost_commands { lose_command(1 + lost.nth, lost.loss) }
    for lost in lost_calls { link.lose(calls_before_pieces + lost.nth, lost.loss) }
    with Bridge = edit link { panel.show(frame) }

    // Each piece is taken again and again, until none of its bytes is damaged.
    var expected = List<TakenWrite>(), received = 0
    for piece in pieces {
      loop {
        expected.push(piece)
        received += piece.length
        if not damaged.any(nth => received - piece.length < nth <= received) { break }
      }
    }

    expect Bridge.writes == pieces + expected and Bridge.screen() == frame
    expect expected != pieces or Bridge.checksum == frame.checksum()
  }
}
