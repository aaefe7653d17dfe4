// What's on the table: the glasses, and the water in them.
import ../rules/cupboard { Piece, Setting }
import ../rules/tabletop { Tabletop }

var top = Tabletop.after_dinner(0)

pub live pieces = @top.pieces
pub live water = @top.water
pub live glasses = cupboard.glasses_of(@pieces)

// Which glasses are out. It stays the same however they're arranged.
pub live selection = cupboard.in_order(@pieces)

pub fn pour(place: Int, drops: Int) -> Int { @top.pour(place, drops) }

pub fn lay(pieces: [Piece]) { @top.lay(pieces) }

// This never picks the glasses that are out already. Their water goes back through the jug.
pub fn change_glasses() {
  others = List
    .filled_by(cupboard.settings, number => Setting(number))
    .filter(setting => cupboard.ready_made(setting) != @selection)
  @top = Tabletop.after_dinner(others[Random.below(others.size)])
}
