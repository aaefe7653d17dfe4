// The glasses that are out of the cupboard, from left to right, and the water in them.
import ./cupboard { Piece, Setting, are_different, glasses_of }
import ./water { Water }

part proofs/tabletop

pub const max_glasses = 12

// A table holds one to twelve glasses, and none of them twice.
pub spec fn is_allowed(pieces: [Piece]) -> Bool { 1 <= pieces.size <= 12 and are_different(pieces) }

// A glass is in the cupboard just when it isn't one of `pieces`. Other files can't write these
// fields, so the claims hold whatever the page does.
pub type Tabletop { pub readonly pieces: List<Piece>, pub readonly water: Water }
  claim is_allowed(@pieces)
  claim @water.glasses == glasses_of(@pieces)

// Each glass begins a quarter full, from the same jug.
pub fn Tabletop.after_dinner(setting: Setting) -> Tabletop {
  pieces = cupboard.ready_made(setting)
  var water = Water(glasses_of(pieces))
  for place, piece in pieces { _ = water.pour(place, piece.capacity / 4) }
  Tabletop { pieces, water }
}

pub fn Tabletop.pour(edit self, place: Int, drops: Int) -> Int {
  claim @pieces == old @pieces

  @water.pour(place, drops)
}

// A glass that's in the cupboard is empty.
pub fn Tabletop.drops_in(self, piece: Piece) -> Int {
  claim every place, other in @pieces {
    if other == piece { result == @water.levels[place] }
  }

  claim if not @pieces.has(piece) { result == 0 }

  if @pieces.find(piece) is some(place) { @water.levels[place] } else { 0 }
}

// Bringing out, putting away and moving all come to this. The glasses that stay keep their water,
// new ones are empty, and the jug has the rest.
pub fn Tabletop.lay(edit self, pieces: [Piece]) {
  require can_lay(pieces)
  claim @pieces == pieces
  claim every place, piece in pieces { @water.levels[place] == (old self).drops_in(piece) }

  var water = Water(glasses_of(pieces))
  for place, piece in pieces {
    invariant water.glasses == glasses_of(pieces)
    invariant water.jug == 750 - pieces[..place].sum(it => held(@pieces, @water.levels, it))
    invariant every at, it in pieces {
      water.levels[at] == if at < place { held(@pieces, @water.levels, it) } else { 0 }
    }

    proof some_hold_no_more_than_all(@pieces, @water.levels, pieces[..place + 1])
    _ = water.pour(place, @drops_in(piece))
  }

  self = Tabletop { pieces, water }
}

pub fn can_lay(pieces: [Piece]) -> Bool {
  claim result == is_allowed(pieces)

  for place, piece in pieces {
    if pieces[..place].has(piece) { return false }
  }

  1 <= pieces.size <= max_glasses
}

// The glasses once `piece` has been put away if it's out, or else brought out. It's none if the
// table would then be bare or overfull.
pub fn toggled(pieces: [Piece], piece: Piece) -> List<Piece>? {
  claim if is_allowed(pieces) {
    (result is none) == (pieces.size == if pieces.has(piece) { 1 } else { 12 })
  }

  claim if result is some(after) { is_allowed(after) }
  claim if result is some(after) and not pieces.has(piece) { after == pieces + [piece] }
  claim every place, other in pieces {
    if is_allowed(pieces) and other == piece and result is some(after) {
      after == pieces.without(place)
    }
  }

  var after: List<Piece> = pieces
  if pieces.find(piece) is some(place) { _ = after.remove(place) } else { after.push(piece) }
  if can_lay(after) { after } else { none }
}
