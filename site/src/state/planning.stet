// Her lines for the chosen tune, and what would help if it doesn't fit.
import ../rules/cupboard { Piece }
import ../rules/lines { Lines }
import ../rules/offer { offer_for }
import ../rules/pitch
import ../rules/plan { Part, nearest_shift }
import ./dinner
import ./song

// Her lines, if she has changed the table by hand since they were last drawn afresh.
var kept: Lines? = none

live drawn = @kept else Lines(dinner.pieces, song.tune)

pub live plan = @drawn.plan()
pub live trouble = @plan.trouble(dinner.glasses)
pub live better_shift = nearest_shift(dinner.glasses, song.written, song.shift)
pub live offer = offer_for(song.written, song.shift)

// Lines that weren't kept are fresh already, so they needn't be drawn again to compare.
pub live is_worth_redrawing = @kept is some(kept) and kept.are_worth_redrawing(song.tune)

pub fn lay_keeping_lines(pieces: [Piece]) {
  @kept = @drawn.kept_on(pieces)
  dinner.lay(pieces)
}

pub fn draw_afresh() { @kept = none }

// Kept lines last only as long as their tune and its key, whether she changes those or another tab
// does. This runs before the page is drawn, and before the tasks of any file that imports this one.
task forget_old_lines {
  restart on song.tune

  draw_afresh()
}

pub fn is_tuned(part: Part) -> Bool {
  pitch.is_in_tune(dinner.water.pitch_at(part.place), part.note)
}
