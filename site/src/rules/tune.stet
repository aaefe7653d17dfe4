// Tunes, and the way that they're written down, as in "C C G G A A G-".
import unicode
import ./pitch { Note, highest_note }

pub const max_steps = 200

// A step's length is counted in half beats.
pub data Step { note: Note, halves: Int, syllable: Text = "" }
pub data Tune { title: Text, steps: List<Step> }

// How far a tune may be moved from its own key, in semitones.
pub const max_shift = 24
pub type Shift = Int where -max_shift <= it <= max_shift

pub fn describe_shift(semitones: Int) -> Text {
  semitones.abs().with_noun("semitone", "semitones") + if semitones > 0 { " up" } else { " down" }
}

// A tune in its own key, which leaves room for every shift at both ends of the scale.
pub type Written = Tune where it.steps.all(step => has_room(step.note))

fn has_room(note: Note) -> Bool { max_shift <= note <= highest_note - max_shift }

pub type Misprint = blank | too_long | not_a_note(word: Text)

// `lyrics` has a syllable for each note, with spaces between them.
pub fn parse(title: Str, notes: Str, lyrics: Str = "") -> Written {
  claim never panics
  claim if succeeds { 1 <= result.steps.size <= 200 }

  syllables = lyrics.words().list()
  var steps = List<Step>()
  for word in unicode.words(notes.replace("|", " ").replace(",", " ")) {
    if steps.size == max_steps { fail Misprint.too_long }
    step = parse_step(word) else fail Misprint.not_a_note(word)
    steps.push(Step { ..step, syllable: syllables.get(steps.size) else "" })
  }

  if steps.is_empty() { fail Misprint.blank }
  Tune { title, steps }
}

// Reads a letter, and then perhaps a sharp or a flat, an octave and a length.
fn parse_step(word: Str) -> Step? {
  // A phone's keyboard turns two hyphens into a dash.
  text = word.replace("♯", "#").replace("♭", "b").replace("—", "--").lower_ascii()
  var semitone = try semitone_of(try text.bytes.first())
  var octave = 5, at = 1
  if text.bytes.get(at) is some('#' | 'b') {
    semitone += if text[at] == '#' { 1 } else { -1 }
    at += 1
  }

  if text.bytes.get(at) is some('2'..='7') {
    octave = Int(text[at] - '0')
    at += 1
  }

  Step { note: (octave + 1) * 12 + semitone, halves: try parse_length(text.bytes[at..]) }
}

table semitone_of(letter: u8) -> Int? {
  'c'  => 0
  'd'  => 2
  'e'  => 4
  'f'  => 5
  'g'  => 7
  'a'  => 9
  'b'  => 11
  else => none
}

fn parse_length(marks: [u8]) -> Int? {
  if marks == "/" { return 1 }
  if marks == "." { return 3 }
  if marks.size <= 7 and marks.all(mark => mark == '-') { 2 + 2 * marks.size } else { none }
}

pub spec fn Tune.times_played(self, note: Note) -> Int { @steps.count(step => step.note == note) }

// Each different note once, with those that are played most often first.
pub fn Tune.notes(self) -> List<Note> {
  claim every step in @steps { result.has(step.note) }
  claim every note in result { @steps.any(step => step.note == note) }
  claim every i, note in result {
    every earlier in 0..i { result[earlier] != note }
  }

  claim every i, note in result {
    every earlier in 0..i { @times_played(result[earlier]) >= @times_played(note) }
  }

  var notes = List<Note>()
  for step in @steps {
    if not notes.has(step.note) { notes.push(step.note) }
  }

  notes.sorted_by(note => -@steps.count(step => step.note == note))
}

// This is what `Tune.notes` claims.
pub spec fn are_ranked(tune: Tune, notes: [Note]) -> Bool {
  (every note: Note { notes.has(note) == (tune.times_played(note) > 0) })
    and every i, note in notes {
      every earlier in 0..i {
        notes[earlier] != note and tune.times_played(notes[earlier]) >= tune.times_played(note)
      }
    }
}

pub fn Written.transposed(self, shift: Shift) -> Tune {
  claim never panics
  claim result.title == @title and result.steps.size == @steps.size
  claim every i, step in result.steps {
    step.note == @steps[i].note + shift
      and step.halves == @steps[i].halves
      and step.syllable == @steps[i].syllable
  }

  Tune { title: @title, steps: @steps.map(step => Step { ..step, note: step.note + shift }) }
}
