// Every change to the table is made here, along with what it interrupts.
import ../rules/cupboard { Piece }
import ../rules/tabletop { toggled }
import ./dinner
import ./listening
import ./playing
import ./pouring
import ./recital

pub fn can_toggle(piece: Piece) -> Bool { toggled(dinner.pieces, piece) is not none }

// Puts a glass away if it's out, and otherwise brings it out.
pub fn toggle(piece: Piece) {
  if toggled(dinner.pieces, piece) is some(pieces) { lay(pieces) }
}

pub fn change_glasses() { interrupt(() => dinner.change_glasses()) }

fn lay(take pieces: List<Piece>) {
  if pieces != dinner.pieces { interrupt(() => dinner.lay(pieces)) }
}

// All of these know a glass by its place, so none may carry on as it was.
fn interrupt(change: fn()) {
  listening.stop()
  pouring.stop()
  recital.stop_toast()
  before = copy dinner.pieces
  change()
  playing.follow_glasses(before)
}
