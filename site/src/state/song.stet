// The tune that's chosen, and the plan for playing it on these glasses.
import json { Json }
import storage
import unicode
import ../rules/cupboard { Piece }
import ../rules/lines { Lines }
import ../rules/offer { offer_for }
import ../rules/pitch
import ../rules/plan { Part, nearest_shift }
import ../rules/songbook { songs }
import ../rules/tune { Shift, Written, max_shift, parse }
import ./dinner

// The player's own tune, as she typed it.
pub data Manuscript { title: Text = "", notes: Text = "" }
pub Manuscript is Json

live saved = storage.slot("own-tune", Manuscript {})
pub live book = songs_with(@saved.value)

// What she has typed since she last saved. It's stored too, so no tab works on an older copy.
live unsaved = storage.slot<Manuscript?>("draft", none)
pub live draft = @unsaved.value else @saved.value
pub live hides_saved_tune = @book.size > songs.size and @draft != @saved.value

var wanted = 0
pub var shift: Shift = 0

// Her own tune may vanish while it's chosen, if the browser's storage is cleared.
pub live choice = if @wanted < @book.size { @wanted } else { 0 }
live written = @book[@choice]

pub live tune = @written.transposed(@shift)

// Her lines, if she has changed the table by hand since they were last drawn afresh.
var kept: Lines? = none

live drawn = match @kept {
  some(kept) if kept.notes == @tune.notes() => kept
  else => Lines(dinner.pieces, @tune)
}

pub live plan = @drawn.plan()
pub live trouble = @plan.trouble(dinner.glasses)
pub live better_shift = nearest_shift(dinner.glasses, @written, @shift)
pub live offer = offer_for(@written, @shift)

// Lines that weren't kept are fresh already, so they needn't be drawn again to compare.
pub live is_worth_redrawing = @kept is not none and @drawn.are_worth_redrawing(@tune)

fn songs_with(own: Manuscript) -> List<Written> {
  title = unicode.trim(own.title)
  parsed = parse(if title.is_empty() { "My tune" } else { title }, own.notes) catch _ {
    return songs
  }

  songs + [parsed]
}

pub fn revise(own: Manuscript) { @unsaved.set(own) }

pub fn discard_draft() { @unsaved.set(none) }

pub fn save_draft() {
  @saved.set(@draft)
  if not @saved.has_failed { discard_draft() }
  choose(songs.size)
}

pub fn choose(number: Int) {
  @wanted = number
  transpose_to(0)
}

pub fn transpose_to(semitones: Int) {
  @shift = semitones.clamp(-max_shift, max_shift)
  draw_afresh()
}

// Call this just before `pieces` are laid, while the lines are still those that she sees.
pub fn keep_lines_on(pieces: [Piece]) { @kept = @drawn.kept_on(pieces) }

pub fn draw_afresh() { @kept = none }

// Another tab may rewrite her tune. The old lines mustn't come back if it's then put back.
task forget_old_lines {
  restart on @tune

  draw_afresh()
}

pub fn is_tuned(part: Part) -> Bool {
  pitch.is_in_tune(dinner.water.pitch_at(part.place), part.note)
}
