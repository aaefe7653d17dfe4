// Notes and pitches. Notes are numbered as in MIDI, so middle C is 60. A pitch is finer, and is
// counted in cents, of which there are 100 to a note.

// The scale goes a little past MIDI's, so that the highest written note can be moved two octaves
// up.
pub const highest_note = 132
pub type Note = Int where 0 <= it <= highest_note

// A pitch passes for a note if it's within this many cents of it.
pub const tolerance = 12

const names: List<Text> = ["C", "C♯", "D", "E♭", "E", "F", "F♯", "G", "G♯", "A", "B♭", "B"]

pub fn of(note: Note) -> Int { note * 100 }

pub fn is_in_tune(cents: Int, note: Note) -> Bool {
  claim result == ((cents - note * 100).abs() <= 12)

  of(note) - tolerance <= cents <= of(note) + tolerance
}

pub fn nearest_note(cents: Int) -> Note {
  claim if cents >= 0 { (cents - result * 100).abs() <= 50 }

  (cents + 50) / 100
}

pub fn hertz(cents: Int) -> F64 { 440.0 * (2.0).pow(F64(cents - 6900) / 1200.0) }

pub fn name(note: Note) -> Text {
  claim never panics

  "{names[note % 12]}{note / 12 - 1}"
}
