// Drawing in pieces, each of which is confirmed before the next is sent.
part of displaybridge

// A piece used up its attempts, so the call gives up without starting over.
type PieceFailure { problem: Problem }

// Like `transfer`, but trouble with one piece only costs that piece.
fn transfer_pieces(pieces: [PageWrite], attempts: Attempts) fails Problem | PieceFailure {
  transfer([])  // This clears the checksum, and checks the bridge even if there are no pieces.
  var checksum: u32 = 0
  for piece in pieces { send_piece(piece, attempts, edit checksum) }
}

// `checksum` follows the bridge's. It isn't cleared between pieces, so that it ends as it would
// without them.
fn send_piece(piece: PageWrite, attempts: Attempts, edit checksum: u32)
    fails Problem | PieceFailure {
  var is_in_doubt = false, attempt = 1
  loop {
    return try_piece(piece, edit checksum, edit is_in_doubt) catch problem {
      if problem is :canceled | :unexpected_mode(_) { fail problem }
      if attempt == attempts { give_up_on_piece(problem) }
      attempt += 1
      continue
    }
  }
}

fn give_up_on_piece(problem: Problem) -> never fails Problem | PieceFailure {
  // A bridge that has just fallen asleep rejects a command too, and that isn't the piece's trouble.
  if problem is :rejected {
    _ = confirm(:on) catch :no_answer {}
  }

  fail PieceFailure { problem }
}

// One attempt at a piece. If an earlier one left its write in doubt, this settles that first.
fn try_piece(piece: PageWrite, edit checksum: u32, edit is_in_doubt: Bool) fails Problem {
  if is_in_doubt and settle(piece, edit checksum, edit is_in_doubt) { return }

  send(:set_page(piece.address))
  if confirm(:on).address != piece.address { fail :wrong_address }
  is_in_doubt = true
  send_now(:write(piece.bytes)) catch :rejected {
    is_in_doubt = false
    fail :rejected
  }

  if not settle(piece, edit checksum, edit is_in_doubt) { fail :rejected }
}

// Asks whether the piece's write arrived, and fails if it was damaged.
fn settle(piece: PageWrite, edit checksum: u32, edit is_in_doubt: Bool) -> Bool fails Problem {
  status = confirm(:on)
  is_in_doubt = false

  // A write that arrives uses up the address. The checksum can't tell, since some bytes leave it as
  // it was, as zeros do to ffffffff.
  has_arrived = status.address is none
  expected = if has_arrived { crc.crc32(checksum, piece.bytes) } else { checksum }
  checksum = status.checksum
  if checksum != expected {
    fail :wrong_checksum(Mismatch { expected, reported: checksum })
  }

  has_arrived
}
