// Drawing in pieces, each of which is confirmed before the next is sent.
//
// Each of these layers calls the next:
// - `transfer_in_pieces` takes the writes of a drawing.
// - `cut_and_mend` takes one write, cuts it into pieces, and mends its page if any was damaged.
// - `send_each_piece` takes those pieces in order.
// - `retry_piece` takes one piece, until it's confirmed or has used its attempts.
// - `attempt_piece` is one of those attempts.
part of displaybridge

// A piece used up its attempts, so the call gives up without starting over.
type PieceFailure { problem: Problem }

// What the driver keeps track of while it sends the pieces of one drawing.
type PieceSender {
  attempts: Attempts,  // For each piece.

  // This follows the bridge's. It isn't cleared between pieces, so that it ends as it would without
  // them.
  checksum: u32 = 0,

  // Whether the current piece's write has been sent, and no status has yet said what became of it.
  is_in_doubt: Bool = false,
}

// How some pieces got through. Any that was damaged has since been sent again.
type Passage = intact | damaged

// What became of a write that was in doubt, if it wasn't damaged.
type Arrival = arrived | missing

// Like `transfer`, but trouble with a piece costs at most that piece and the rest of its page.
fn Panel.transfer_in_pieces(self, writes: [PageWrite], longest: Length)
    fails Problem | PieceFailure {
  // It sends nothing but the writes, in order, and none until the one before it is confirmed.
  claim never uses Bridge.send except [transfer, Panel.cut_and_mend]
  claim before transfer(cleared) { cleared.is_empty() and Panel.cut_and_mend never called }
  claim before Panel.cut_and_mend(_, write) {
    Panel.cut_and_mend never failed and writes.get(Panel.cut_and_mend.calls.size) == write
  }

  claim if succeeds {
    Panel.cut_and_mend never failed and Panel.cut_and_mend.calls.size == writes.size
  }

  claim if succeeds { is_left_in(:on) and has_stayed_on() }
  claim if succeeds and no_piece_was_damaged() { has_reported(expected_checksum(writes)) }

  transfer([])  // This clears the checksum, and checks the bridge even if there are no writes.
  var sender = PieceSender { attempts: @attempts }
  for at, write in writes {
    invariant Panel.cut_and_mend never failed and Panel.cut_and_mend.calls.size == at
    invariant is_left_in(:on) and has_stayed_on() and has_reported(sender.checksum)
    invariant if no_piece_was_damaged() { sender.checksum == expected_checksum(writes[..at]) }

    proof crc.crc32_of_concatenation(0, pages.bytes_of(writes[..at]), write.bytes)
    @cut_and_mend(write, longest, edit sender)
  }
}

// Sends a write in pieces. A damaged one may have gained any number of bytes, which land to its
// right. The write's later pieces draw over some of those, and the rest of the page covers the
// others. That rest is empty if the write reaches the edge, as a whole picture's do. It ends at the
// edge itself, so damage to it needs no more than its own pieces.
fn Panel.cut_and_mend(self, write: PageWrite, longest: Length, edit sender: PieceSender)
    fails Problem | PieceFailure {
  claim never uses Bridge.send except [PieceSender.send_each_piece]
  claim before PieceSender.send_each_piece(_, pieces) {
    if PieceSender.send_each_piece never called {
      pages.is_cut_from(pieces, write)
    } else {
      PieceSender.send_each_piece never failed and @redraws_past(write, pieces)
    }
  }

  claim if succeeds {
    PieceSender.send_each_piece never failed
      and PieceSender.send_each_piece.calls.size == if no_piece_was_damaged() { 1 } else { 2 }
  }

  claim if succeeds {
    has_stayed_on() and is_confirmed_if_sent(old sender.checksum, sender.checksum)
  }

  claim if succeeds and no_piece_was_damaged() {
    sender.checksum == crc.crc32_of(old sender.checksum, write.bytes)
  }

  if sender.send_each_piece(write.cut(longest)) is :damaged {
    rest = @picture.rest_of_page(write, @mounting)
    _ = sender.send_each_piece(rest.cut(longest))
  }
}

fn PieceSender.send_each_piece(edit self, pieces: [PageWrite]) -> Passage
    fails Problem | PieceFailure {
  // It sends nothing but the pieces, in order, and none until the one before it is confirmed.
  claim never uses Bridge.send except [PieceSender.retry_piece]
  claim before PieceSender.retry_piece(_, piece) {
    PieceSender.retry_piece never failed and pieces.get(PieceSender.retry_piece.calls.size) == piece
  }

  claim if succeeds {
    PieceSender.retry_piece never failed and PieceSender.retry_piece.calls.size == pieces.size
  }

  claim if succeeds {
    has_stayed_on() and is_confirmed_if_sent(old @checksum, @checksum)
  }

  claim if succeeds { (result is :intact) == no_piece_was_damaged() }
  claim if succeeds and no_piece_was_damaged() {
    @checksum == crc.crc32_of(old @checksum, pages.bytes_of(pieces))
  }

  var passage = Passage.intact
  for at, piece in pieces {
    invariant PieceSender.retry_piece never failed and PieceSender.retry_piece.calls.size == at
    invariant has_stayed_on() and is_confirmed_if_sent(old @checksum, @checksum)
    invariant (passage is :intact) == no_piece_was_damaged()
    invariant if passage is :intact {
      @checksum == crc.crc32_of(old @checksum, pages.bytes_of(pieces[..at]))
    }

    proof crc.crc32_of_concatenation(old @checksum, pages.bytes_of(pieces[..at]), piece.bytes)
    if @retry_piece(piece) is :damaged { passage = :damaged }
  }

  passage
}

fn PieceSender.retry_piece(edit self, piece: PageWrite) -> Passage fails Problem | PieceFailure {
  claim before Bridge.send(command) { is_permitted_now(command) }
  claim before Bridge.send(command) { command is not :write(_) or is_holding_sent_address() }

  // It sends only this piece, and only writes while the bridge is holding the piece's address.
  claim before Bridge.send(command) {
    command == :set_page(piece.address)
      or command == :write(piece.bytes)
        and last Bridge.status returned :ok(status)
        and status.address == piece.address
  }

  // The piece is confirmed by its CRC, on top of the earlier checksum or the one that damage left.
  claim if succeeds { has_taken(piece, @checksum) and has_stayed_on() }
  claim if succeeds { (result is :intact) == no_piece_was_damaged() }
  claim if succeeds {
    if no_piece_was_damaged() {
      @checksum == crc.crc32_of(old @checksum, piece.bytes)
    } else {
      any PieceSender.settle failed :wrong_checksum(sums) {
        @checksum == crc.crc32_of(sums.reported, piece.bytes)
      }
    }
  }

  // Only a cancel or a change of mode stops it before it has used all of its attempts.
  claim PieceSender.attempt_piece.calls.size <= old @attempts
  claim if fails PieceFailure(_) { PieceSender.attempt_piece.calls.size == old @attempts }
  claim if fails Problem(problem) { problem is :canceled | :unexpected_mode(_) }

  @is_in_doubt = false
  var passage = Passage.intact, attempt = 1
  loop {
    invariant attempt <= @attempts and PieceSender.attempt_piece.calls.size == attempt - 1
    invariant has_stayed_on() and (passage is :intact) == no_piece_was_damaged()
    invariant if @is_in_doubt {
      last Bridge.send(command) returned _ and command == :write(piece.bytes)
    }

    invariant if no_piece_was_damaged() {
      @checksum == old @checksum
    } else {
      any PieceSender.settle failed :wrong_checksum(sums) { @checksum == sums.reported }
    }

    @attempt_piece(piece) catch problem {
      if problem is :canceled | :unexpected_mode(_) { fail problem }
      if attempt == @attempts { give_up_on_piece(problem) }
      if problem is :wrong_checksum(_) { passage = :damaged }
      attempt += 1
      continue
    }

    return passage
  }
}

fn give_up_on_piece(problem: Problem) -> never fails Problem | PieceFailure {
  // A bridge that has just fallen asleep rejects a command too, and that isn't the piece's trouble.
  if problem is :rejected {
    _ = confirm(:on) catch :no_answer {}
  }

  fail PieceFailure { problem }
}

// If an earlier attempt left its write in doubt, this settles that first.
fn PieceSender.attempt_piece(edit self, piece: PageWrite) fails Problem {
  if @is_in_doubt and @settle(piece) is :arrived { return }

  send(:set_page(piece.address))
  confirm_address(piece.address)
  @is_in_doubt = true
  send_now(:write(piece.bytes)) catch :rejected {
    @is_in_doubt = false
    fail :rejected
  }

  if @settle(piece) is :missing { fail :rejected }
}

// Asks what became of the piece's write, and fails if it was damaged.
fn PieceSender.settle(edit self, piece: PageWrite) -> Arrival fails Problem {
  spec with_piece = crc.crc32_of(old @checksum, piece.bytes)

  // Pixels are only called damaged if the bridge's checksum isn't what it should be.
  claim if fails :wrong_checksum(sums) {
    last Bridge.status returned :ok(status)
      and status.checksum == sums.reported
      and status.checksum != if status.address is none { with_piece } else { old @checksum }
  }

  status = confirm(:on)
  @is_in_doubt = false

  // A write that arrives uses up the address. The checksum can't tell, since some bytes leave it as
  // it was, as zeros do to ffffffff.
  has_arrived = status.address is none
  expected = if has_arrived { crc.crc32(@checksum, piece.bytes) } else { @checksum }
  @checksum = status.checksum
  if @checksum != expected {
    fail :wrong_checksum(Mismatch { expected, reported: @checksum })
  }

  if has_arrived { :arrived } else { :missing }
}
