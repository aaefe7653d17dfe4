// Every change to the table is made here, along with what it interrupts.
import ../rules/arrangement { Side, lined_up, moved }
import ../rules/cupboard { Piece }
import ../rules/offer { Offer }
import ../rules/tabletop { toggled }
import ./dinner
import ./listening
import ./playing
import ./pouring
import ./recital
import ./song

pub fn can_toggle(piece: Piece) -> Bool { toggled(dinner.pieces, piece) is not none }

// Puts a glass away if it's out, and otherwise brings it out.
pub fn toggle(piece: Piece) {
  if toggled(dinner.pieces, piece) is some(pieces) { lay(pieces) }
}

pub fn can_move(place: Int, side: Side) -> Bool { moved(dinner.pieces, place, side) is not none }

pub fn move(place: Int, side: Side) {
  if moved(dinner.pieces, place, side) is some(pieces) { lay(pieces) }
}

pub fn line_up() { lay(lined_up(dinner.pieces, song.plan)) }

// This interrupts her even if the right glasses are out, and only the key changes.
pub fn accept(take offer: Offer) {
  interrupt(() => dinner.lay(offer.pieces))
  song.transpose_to(offer.shift)
}

pub fn change_glasses() {
  interrupt(() => dinner.change_glasses())
  song.draw_afresh()
}

// The glasses stay as they are, and so do her fingers.
pub fn redraw_lines() {
  listening.stop()
  pouring.stop()
  song.draw_afresh()
  recital.start_over()
}

fn lay(take pieces: List<Piece>) {
  if pieces == dinner.pieces { return }
  song.keep_lines_on(pieces)
  interrupt(() => dinner.lay(pieces))
}

// All of these know a glass by its place, so none may carry on as it was.
fn interrupt(change: fn()) {
  listening.stop()
  pouring.stop()
  recital.stop_toast()
  before = copy dinner.pieces
  change()
  playing.follow_glasses(before)
}
