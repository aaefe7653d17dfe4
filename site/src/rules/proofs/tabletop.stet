part of tabletop

spec fn held(pieces: [Piece], levels: [Int], piece: Piece) -> Int {
  if pieces.find(piece) is some(place) { levels[place] } else { 0 }
}

// So there's always enough in the jug to give the glasses that stay what they had.
proof fn some_hold_no_more_than_all(pieces: [Piece], levels: [Int], chosen: [Piece]) {
  require levels.size == pieces.size and are_different(chosen)
  require every level in levels { level >= 0 }
  claim chosen.sum(it => held(pieces, levels, it)) <= levels.sum()

  last = chosen.last() else return
  rest = chosen[..chosen.size - 1]
  emptied = if pieces.find(last) is some(place) { levels.with_item_at(place, 0) } else { levels }
  some_hold_no_more_than_all(pieces, emptied, rest)
}
