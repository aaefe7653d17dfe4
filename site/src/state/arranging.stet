// The presses that change the table or redraw its lines, and what each of them interrupts. A change
// of key isn't among them, since planning.stet draws the lines afresh whenever the tune differs.
import ../rules/arrangement { Side, lined_up, moved }
import ../rules/cupboard { Piece }
import ../rules/offer { Offer }
import ../rules/tabletop { toggled }
import ./dinner
import ./listening
import ./planning
import ./playing
import ./pouring
import ./recital
import ./song
import ./writing

pub fn can_toggle(piece: Piece) -> Bool { toggled(dinner.pieces, piece) is not none }

// Puts a glass away if it's out, and otherwise brings it out.
pub fn toggle(piece: Piece) {
  if toggled(dinner.pieces, piece) is some(pieces) { lay(pieces) }
}

pub fn can_move(place: Int, side: Side) -> Bool { moved(dinner.pieces, place, side) is not none }

pub fn move(place: Int, side: Side) {
  if moved(dinner.pieces, place, side) is some(pieces) { lay(pieces) }
}

pub fn line_up() { lay(lined_up(dinner.pieces, planning.plan)) }

// This interrupts her even if the right glasses are out, and only the key changes.
pub fn accept(take offer: Offer) {
  change_table(() => dinner.lay(offer.pieces))
  song.transpose_to(offer.shift)
  planning.draw_afresh()
}

pub fn change_glasses() {
  change_table(() => dinner.change_glasses())
  planning.draw_afresh()
}

// The glasses stay as they are, and so do her fingers.
pub fn redraw_lines() {
  stop_listening_and_pouring()
  planning.draw_afresh()
  recital.start_over()
}

// The lines are drawn afresh even if it's the tune that she was on.
pub fn pick_tune(number: Int) {
  song.choose(number)
  planning.draw_afresh()
}

pub fn save_tune() {
  writing.save_draft()
  pick_tune(song.her_own)
}

fn lay(take pieces: List<Piece>) {
  if pieces != dinner.pieces { change_table(() => planning.lay_keeping_lines(pieces)) }
}

// All of these know a glass by its place, so none may carry on as it was.
fn change_table(change: fn()) {
  stop_listening_and_pouring()
  recital.stop_toast()
  before = copy dinner.pieces
  change()
  playing.follow_glasses(before)
}

fn stop_listening_and_pouring() {
  listening.stop()
  pouring.stop()
}
