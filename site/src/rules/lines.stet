// The lines that she sees, which outlast a visit to the cupboard.
import ./arrangement { place_of, plan_for }
import ./assignment { reassign }
import ./cupboard { Piece, glasses_of }
import ./pitch { Note }
import ./plan { Part, Plan }
import ./tune { Tune }
import ./water { total_drops }

// `notes` are the tune's, with the most played first, and `holders` has the glass for each of them.
pub type Lines {
  pub readonly pieces: List<Piece>,
  pub readonly notes: List<Note>,
  pub readonly holders: List<Piece?>,
}

// Draws them all afresh, for the least water.
pub fn Lines.new(pieces: [Piece], tune: Tune) -> Lines {
  plan = plan_for(pieces, tune)
  notes = tune.notes()
  holders = notes.map(note => plan.part_for(note).map(part => pieces[part.place]))
  Lines { pieces, notes, holders }
}

// The lines once the table has `pieces` on it. A glass that stays keeps its note, unless that would
// spoil a tune that could be saved.
pub fn Lines.kept_on(self, pieces: [Piece]) -> Lines {
  staying = @holders.map(holder => still_out(pieces, holder))
  patched = with_spares(pieces, @notes, staying)
  Lines { pieces, notes: @notes, holders: rescue(pieces, @notes, staying, patched) else patched }
}

pub fn Lines.plan(self) -> Plan {
  var parts = List<Part>(), left_out = List<Note>()
  for i, note in @notes {
    if @holders[i] is some(piece) {
      parts.push(Part { note, place: place_of(@pieces, piece), line: line_on(piece, note) })
    } else {
      left_out.push(note)
    }
  }

  Plan.from_parts(parts, left_out)
}

fn still_out(pieces: [Piece], holder: Piece?) -> Piece? {
  if pieces.has(try holder) { holder } else { none }
}

// Each note that has no glass, in turn, gets the spare one that takes the least water for it.
fn with_spares(pieces: [Piece], notes: [Note], staying: [Piece?]) -> List<Piece?> {
  var holders: List<Piece?> = staying
  for i, note in notes {
    if holders[i] is not none { continue }
    spares = pieces.filter(piece => not holders.has(piece) and piece.glass().reaches(note))
    holders[i] = spares.min_by(piece => (line_on(piece, note), Int(piece)))
  }

  holders
}

// Moves as few lines as it can, if that gives every note a glass or makes the water go round. It's
// none if `patched` does as well.
fn rescue(pieces: [Piece], notes: [Note], staying: [Piece?], patched: [Piece?]) -> List<Piece?>? {
  require staying.size == notes.size

  is_complete = not patched.has(none)
  if is_complete and drops_for(notes, patched) <= total_drops { return none }

  // In the cupboard's order, so that a tie doesn't depend on where the glasses stand.
  shelved = cupboard.shelved(pieces)
  homes = staying.map(holder => shelved.find(try holder))
  places = try reassign(glasses_of(shelved), notes, homes)
  holders = places.map(place => some(shelved[place]))
  if is_complete and drops_for(notes, holders) > total_drops { none } else { holders }
}

fn drops_for(notes: [Note], holders: [Piece?]) -> Int {
  var drops = 0
  for i, note in notes {
    if holders[i] is some(piece) { drops += line_on(piece, note) }
  }

  drops
}

fn line_on(piece: Piece, note: Note) -> Int { piece.glass().fill_line(note) }
