// Drawing in pieces, each of which is confirmed before the next is sent.
part of displaybridge

// Like `transfer`, but it checks each piece as it goes.
fn transfer_pieces(pieces: [PageWrite]) fails Problem {
  transfer([])  // This clears the checksum, and checks the bridge even if there are no pieces.
  var checksum: u32 = 0
  for piece in pieces {
    send(:set_page(piece.address))
    send(:write(piece.bytes), at: piece.address)
    checksum = crc.crc32(checksum, piece.bytes)
    reported = confirm(:on).checksum
    if reported != checksum {
      fail :wrong_checksum(Mismatch { expected: checksum, reported })
    }
  }
}
