// Drawing in pieces, when something goes wrong.
import displaybridge { Address, Attempts, Bridge, Failure, Frame, Panel, Resolution }
import displaybridge { SimulatedBridge, TakenWrite }
import sim
import tasks
import ./helpers/faults { LostCall, NthByte, lose_command }
import ./helpers/links { DelayedLink, ForgetfulLink, GarbledLink, Loss, LossyLink, SwallowedWrite }
import ./helpers/panels { Longest, dark_panel, panel_showing, running_panel }
import ./helpers/pictures { corner_block, meter, speckled, top_line, wide_meter, with_lit }
import ./helpers/traffic { bytes_in, spans_of, writes_during }

with Bridge = SimulatedBridge.new(wide_meter)

// On a bridge that's on, `clear_checksum` comes first, and then each piece's address and write.
fn command_of_write(nth: Int) -> Int { 1 + 2 * nth }

test "in a whole picture, each damaged byte costs one piece" {
  for nth in [5, 100, 500, 900] { Bridge.corrupt_byte(nth) }
  _ = dark_panel(attempts: each(2, 3), longest_write: 32)
  expect Bridge.writes.size == 36 and bytes_in(Bridge.writes) == 1152
  expect Bridge.screen() == Frame.new(wide_meter)
}

test "a piece that uses all of its attempts ends the call" {
  var panel = Panel.new(wide_meter, longest_write: 32)
  frame = speckled(1, wide_meter)
  for nth in [33, 65, 97] { Bridge.corrupt_byte(nth) }
  expect panel.show(frame) fails Failure { problem: :wrong_checksum(_), mode: some(:asleep) }
  expect bytes_in(Bridge.writes) == 128 and Bridge.mode == :asleep

  taken = writes_during(() => panel.show_changes(frame))
  expect bytes_in(taken) == 1024 and Bridge.screen() == frame
}

test "a lost write is sent again just if it didn't arrive, though the checksum can't tell" {
  var panel = panel_showing(with_lit([wide_meter.whole()]), longest_write: 32)
  whole = copy Bridge.writes
  frame = with_lit([corner_block])
  lose_command(command_of_write(3), each(Loss.all))
  taken = writes_during(() => panel.show(frame))
  expect taken == whole and bytes_in(taken) == 1024
  expect Bridge.checksum == 0xffff_ffff and frame.checksum() == 0xffff_ffff
  expect Bridge.screen() == frame
}

test "a bridge that falls asleep after a piece gets the whole picture" {
  var panel = dark_panel(longest_write: 32)
  Bridge.fall_asleep_after_command(command_of_write(1))
  taken = writes_during(() => panel.show_changes(with_lit([top_line])))
  expect bytes_in(taken) == 1056 and Bridge.screen() == with_lit([top_line])
}

test "a kiosk's panel is drawn over a link that damages one byte in 10,000" {
  resolution = Resolution { width: 800, height: 480 }
  with Bridge = SimulatedBridge.new(resolution) {
    var panel = Panel.new(resolution, longest_write: 64)
    for nth in 1..=20 { Bridge.corrupt_byte(nth * 10_000) }
    frame = speckled(1, resolution)
    panel.show(frame)
    expect Bridge.screen() == frame and bytes_in(Bridge.writes) <= 48_256
  }
}

// A drawing makes four calls before its first piece, and five for each piece.
const calls_before_pieces = 4
const calls_in_piece = 5

test "any lost call in each piece costs no bytes, and leaves the checksum as it would be" {
  var panel = dark_panel(attempts: 2, longest_write: 32), link = LossyLink.new()
  whole = copy Bridge.writes
  (nth, loss) = (each(1..=calls_in_piece), each(Loss.all))
  link.lose(calls_before_pieces + nth, loss)
  link.lose(calls_before_pieces + 30 + nth, loss)
  frame = speckled(1, wide_meter)
  taken = writes_during(() => with Bridge = edit link { panel.show(frame) })
  expect taken == whole
  expect Bridge.screen() == frame and Bridge.checksum == frame.checksum()
}

test "a lost call in a change doesn't cost the rest of its page" {
  var panel = dark_panel(attempts: 2, longest_write: 32), link = LossyLink.new()
  link.lose(calls_before_pieces + each(1..=2 * calls_in_piece), each(Loss.all))
  taken = writes_during(() => with Bridge = edit link { panel.show_changes(with_lit([top_line])) })
  expect spans_of(taken) == [(0, 0, 32), (0, 32, 32)]
}

test "a lost call before the first piece uses one of the call's attempts" {
  var panel = dark_panel(attempts: 2, longest_write: 32), link = LossyLink.new()
  link.lose(each(1..=calls_before_pieces), each(Loss.all))
  Bridge.corrupt_byte(1)  // The piece still has both of its own.
  taken = writes_during(() => with Bridge = edit link { panel.show_changes(with_lit([top_line])) })
  expect bytes_in(taken) == 32 + 1024 and Bridge.screen() == with_lit([top_line])
}

test "a wrong address costs no bytes" {
  var panel = dark_panel(attempts: 2, longest_write: 32)
  var link = GarbledLink { address: Address { page: 3, column: 0, rows: 0xff }, nth: 1 }
  taken = writes_during(() => with Bridge = edit link { panel.show_changes(with_lit([top_line])) })
  expect spans_of(taken) == [(0, 0, 32), (0, 32, 32)]
  expect Bridge.screen() == with_lit([top_line])
}

test "a rejected piece is tried as often as the panel says, and the call doesn't start over" {
  attempts: Attempts = each(1, 2, 5)
  var panel = Panel.new(wide_meter, attempts, longest_write: 32)
  Bridge.longest_write = 31
  expect panel.show(with_lit([top_line])) fails Failure { problem: :rejected, mode: some(:asleep) }
  expect Bridge.rejected.size == attempts and Bridge.send(:clear_checksum).calls.size == 1
}

test "troubles of different kinds share a piece's attempts, and the last one is named" {
  attempts: Attempts = each(2, 3, 4)
  var panel = dark_panel(attempts, longest_write: 32)

  // The address is lost. Then the write is damaged, and its answer is lost before that's found.
  Bridge.lose_command(2)
  Bridge.lose_answer(4)
  Bridge.corrupt_byte(1)
  if attempts == 4 {
    taken = writes_during(() => panel.show_changes(with_lit([top_line])))
    expect spans_of(taken) == [(0, 0, 32), (0, 0, 32), (0, 32, 32), (0, 64, 32), (0, 96, 32)]
    expect Bridge.screen() == with_lit([top_line])
  } else {
    taken = writes_during(() => {
      expect panel.show_changes(with_lit([top_line])) fails Failure { problem, mode: some(:asleep) }
        and if attempts == 2 { problem is :no_answer } else { problem is :wrong_checksum(_) }
    })

    expect bytes_in(taken) == 32
  }
}

test "each sleep uses one of the call's attempts" {
  attempts: Attempts = each(1, 2, 3)
  var panel = dark_panel(attempts, longest_write: 32)

  // Each redraw wakes the bridge and switches it on, and then gets as far as its first write.
  for nth in 0..attempts {
    Bridge.fall_asleep_after_command(command_of_write(1) + 5 * nth)
  }

  taken = writes_during(() => {
    expect panel.show_changes(with_lit([top_line])) fails Failure {
      problem: :unexpected_mode(:asleep),
      mode: some(:asleep),
    }
  })

  expect taken.size == attempts and Bridge.rejected.is_empty()
}

test "a command that's rejected for sleep starts the call over, even in a piece's last attempt" {
  var panel = dark_panel(attempts: 2, longest_write: 32)
  Bridge.corrupt_byte(1)
  Bridge.fall_asleep_during_command(command_of_write(1) + each(1, 2))
  panel.show_changes(with_lit([top_line]))
  expect Bridge.screen() == with_lit([top_line]) and Bridge.rejected.size == 1
}

test "a write that never arrived is sent again, whatever was answered" {
  var panel = dark_panel(attempts: 2, longest_write: 32)
  whole = copy Bridge.writes
  panel.show(speckled(1, wide_meter))
  frame = with_lit([corner_block])
  var link = SwallowedWrite {
    nth: each(1, 2, 32),
    answer: each(:accepted, :rejected, :timed_out, :malformed, :cut_short(:accepted)),
  }

  taken = writes_during(() => with Bridge = edit link { panel.show(frame) })
  expect taken == whole and Bridge.screen() == frame
}

test "a rejected write is sent again, even if its address is gone and the checksum fits" {
  var panel = dark_panel(attempts: 2, longest_write: 32), link = ForgetfulLink { nth: 2 }
  panel.show(speckled(1, wide_meter))
  frame = with_lit([corner_block])
  with Bridge = edit link { panel.show(frame) }
  expect Bridge.screen() == frame
}

test "a piece's last rejection ends the call, even if the status after it is lost" {
  var panel = dark_panel(attempts: 2, longest_write: 32), link = LossyLink.new()
  Bridge.longest_write = 31
  link.lose(calls_before_pieces + 2 * (calls_in_piece - 1) + 1, :request)
  with Bridge = edit link {
    expect panel.show(with_lit([top_line])) fails Failure {
      problem: :rejected,
      mode: some(:asleep),
    }
  }

  expect Bridge.rejected.size == 2
}

test "a canceled piece isn't retried" {
  var panel = dark_panel(longest_write: 32)
  panel.switch_on()  // This leaves the checksum cleared, so the next command can be skipped.
  Bridge.send.answer_next(:accepted)
  Bridge.send.answer_next(:canceled)
  taken = writes_during(() => {
    expect panel.show(with_lit([top_line])) fails Failure {
      problem: :canceled,
      mode: some(:asleep),
    }
  })

  expect taken.is_empty() and Bridge.mode == :asleep
}

test "a deadline in any call of a piece ends the drawing, and leaves the panel asleep" {
  sim.set_max_delay(0ms)
  var panel = dark_panel(longest_write: 32)
  deadline = 5ms + 10ms * (calls_before_pieces + each(0..calls_in_piece))
  taken = writes_during(() => {
    with Bridge = (DelayedLink { delay: 10ms }) {
      expect tasks.limit_waits(deadline, () => panel.show(with_lit([top_line]))) fails Failure {
        problem: :canceled,
        mode: some(:asleep),
      }
    }
  })

  expect taken.size <= 1 and Bridge.mode == :asleep
}

// With `is_stuck`, the bytes are ff ff ff ff and then zeros, which leave the checksum unchanged.
test "given enough attempts, only a damaged piece is ever taken twice" (
  damaged: List<NthByte>,
  lost_commands: List<LostCall>,
  lost_calls: List<LostCall>,
  longest: Longest,
  is_stuck: Bool,
) {
  with Bridge = SimulatedBridge.new(meter) {
    attempts = damaged.size + lost_commands.size + lost_calls.size + 1
    var panel = running_panel(attempts, longest_write: longest)
    pieces = copy Bridge.writes

    var frame = if is_stuck { Frame.new(meter) } else { speckled(1) }
    frame.fill(corner_block)

    // Each fault falls within the pieces, or after them.
    var link = LossyLink.new()
    for nth in damaged { Bridge.corrupt_byte(nth) }
    for lost in lost_commands { lose_command(1 + lost.nth, lost.loss) }
    for lost in lost_calls { link.lose(calls_before_pieces + lost.nth, lost.loss) }
    with Bridge = edit link { panel.show(frame) }

    // Each piece is taken again and again, until none of its bytes is damaged.
    var expected = List<TakenWrite>(), received = 0
    for piece in pieces {
      loop {
        expected.push(piece)
        received += piece.length
        if not damaged.any(nth => received - piece.length < nth <= received) { break }
      }
    }

    expect Bridge.writes == pieces + expected and Bridge.screen() == frame
    expect expected != pieces or Bridge.checksum == frame.checksum()
  }
}
