// The tune that's chosen, and its key.
import ../rules/songbook { songs }
import ../rules/tune { Shift, Written, max_shift }
import ./writing

// Her own tune comes last in the book.
pub const her_own = songs.size

pub live book: List<Written> = if writing.saved_tune is some(own) { songs + [own] } else { songs }

var wanted = 0
pub var shift: Shift = 0

// Her own tune may vanish while it's chosen, if the browser's storage is cleared.
pub live choice = if @wanted < @book.size { @wanted } else { 0 }
pub live written = @book[@choice]

pub live tune = @written.transposed(@shift)

pub fn choose(number: Int) {
  @wanted = number
  @shift = 0
}

pub fn transpose_to(semitones: Int) { @shift = semitones.clamp(-max_shift, max_shift) }
