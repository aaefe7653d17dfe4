// Which glass has which note: the lines that she sees, which outlast a visit to the cupboard.
//
// `Lines.holders` is the real record. It names each glass, so it stays true as they move. Two other
// shapes lie on either side of it, and no var holds either:
// - A search answers with an assignment, which is a list of places. It works on any row of glasses,
//   so the same one also tries other keys and the whole cupboard.
// - `Lines.plan` gives a Plan, since the water, the keys and the page all know a glass by its
//   place.
import ./arrangement { place_of }
import ./assignment { at_home, drops_needed, is_as_gentle, is_assignment, reassign }
import ./cupboard { Piece, are_different, glasses_of, glassware }
import ./pitch { Note }
import ./plan { Part, Plan, are_sound, is_playable }
import ./serving { serve, served }
import ./tabletop
import ./tune { Tune, are_ranked }
import ./water { total_drops }

part proofs/fresh
part proofs/lines
part proofs/skipping

// `notes` are the tune's, with the most played first, and `holders` has the glass for each of them.
pub type Lines {
  pub readonly pieces: List<Piece>,
  pub readonly notes: List<Note>,
  pub readonly holders: List<Piece?>,
}
  claim are_different(@pieces) and are_held(@pieces, @notes, @holders)
  claim wastes_no_glass(@pieces, @notes, @holders)
  claim spoils_nothing(@pieces, @notes, @holders)

// Each holder is on the table, reaches its note, and has no other.
spec fn are_held(pieces: [Piece], notes: [Note], holders: [Piece?]) -> Bool {
  holders.size == notes.size and every i, holder in holders {
    if holder is some(piece) {
      pieces.has(piece)
        and piece.glass().reaches(notes[i])
        and every earlier in 0..i { holders[earlier] != holder }
    }
  }
}

spec fn is_whole(pieces: [Piece], notes: [Note], holders: [Piece?]) -> Bool {
  are_held(pieces, notes, holders) and not holders.has(none)
}

// No note goes without while a glass that reaches it is spare.
spec fn wastes_no_glass(pieces: [Piece], notes: [Note], holders: [Piece?]) -> Bool {
  every i, note in notes {
    every piece in pieces {
      if holders[i] is none and piece.glass().reaches(note) { holders.has(piece) }
    }
  }
}

// If every note could have a glass then it has, and if the water could go round then it does.
spec fn spoils_nothing(pieces: [Piece], notes: [Note], holders: [Piece?]) -> Bool {
  every other: List<Piece?> {
    if is_whole(pieces, notes, other) {
      not holders.has(none) and (water_in(notes, holders) <= 750 or water_in(notes, other) > 750)
    }
  }
}

spec fn water_in(notes: [Note], holders: [Piece?]) -> Int {
  range_list(0, notes.size).sum(i => line_of(holders[i], notes[i]))
}

spec fn line_of(holder: Piece?, note: Note) -> Int {
  if holder is some(piece) { piece.glass().fill_line(note) } else { 0 }
}

spec fn lines_kept(before: [Piece?], after: [Piece?]) -> Int {
  range_list(0, before.size).sum(i => if before[i] == after[i] { 1 } else { 0 })
}

// How many of the tune's notes have no glass, counting every repeat.
spec fn skipped(tune: Tune, notes: [Note], holders: [Piece?]) -> Int {
  tune.steps.count(step => notes.find(step.note) is some(i) and holders[i] is none)
}

// No way of giving notes to these glasses skips fewer.
spec fn skips_fewest(pieces: [Piece], tune: Tune, notes: [Note], holders: [Piece?]) -> Bool {
  every other: List<Piece?> {
    if are_held(pieces, notes, other) {
      skipped(tune, notes, holders) <= skipped(tune, notes, other)
    }
  }
}

// Every note has a glass, and no other way to do that is kinder to the lines that she had.
spec fn is_gentlest(pieces: [Piece], notes: [Note], before: [Piece?], after: [Piece?]) -> Bool {
  is_whole(pieces, notes, after) and every other: List<Piece?> {
    if is_whole(pieces, notes, other) {
      is_as_gentle(
        water_in(notes, after),
        lines_kept(before, after),
        water_in(notes, other),
        lines_kept(before, other),
      )
    }
  }
}

// A note never goes without while a glass that reaches it is spare, or has a note that's played
// less.
spec fn is_fair(pieces: [Piece], tune: Tune, notes: [Note], holders: [Piece?]) -> Bool {
  every i, note in notes {
    every piece in pieces {
      if holders[i] is none and piece.glass().reaches(note) {
        any rival in 0..notes.size {
          holders[rival] == piece and tune.times_played(notes[rival]) >= tune.times_played(note)
        }
      }
    }
  }
}

// No other way to give glasses to the same notes takes less.
spec fn takes_least_water(pieces: [Piece], notes: [Note], holders: [Piece?]) -> Bool {
  every other: List<Piece?> {
    if are_held(pieces, notes, other) and hold_the_same_notes(holders, other) {
      water_in(notes, holders) <= water_in(notes, other)
    }
  }
}

spec fn hold_the_same_notes(holders: [Piece?], other: [Piece?]) -> Bool {
  other.size == holders.size
    and every i, holder in holders { (holder is none) == (other[i] is none) }
}

// Draws them all afresh, for the least water. Two glasses may need the same water for a note, and
// then the earlier one gets it. So this goes in the cupboard's order, and no move can hand a note
// to another glass.
pub fn Lines.new(pieces: [Piece], tune: Tune) -> Lines {
  require tabletop.can_lay(pieces)
  claim terminates
  claim never panics
  claim result.pieces == pieces and result.notes == tune.notes()
  claim every i, note in result.notes {
    (result.holders[i] is not none)
      == served(glassware(cupboard.in_order(pieces)), result.notes).has(note)
  }

  claim is_fair(pieces, tune, result.notes, result.holders)
  claim skips_fewest(pieces, tune, result.notes, result.holders)
  claim takes_least_water(pieces, result.notes, result.holders)

  (ordered, notes) = (cupboard.in_order(pieces), tune.notes())
  (chosen, places) = serve(glasses_of(ordered), notes)
  holders = notes.map(note => chosen.find(note).map(i => ordered[places[i]]))
  proof serving_makes_lines(pieces, ordered, tune, notes, places, holders)
  proof fresh_lines_serve_in_turn(pieces, ordered, notes, holders)
  proof serving_in_turn_skips_fewest(pieces, tune, notes, holders)
  Lines { pieces, notes, holders }
}

pub proof fn moving_changes_no_note_or_line(before: List<Piece>, after: List<Piece>, tune: Tune) {
  require is_permutation(before, after) and tabletop.can_lay(before) and tabletop.can_lay(after)
  claim Lines(before, tune).holders == Lines(after, tune).holders

  filter_same(Piece.all, piece => before.has(piece), piece => after.has(piece))
  prove cupboard.in_order(before) == cupboard.in_order(after)
}

// The lines once the table has `pieces` on it. A glass that stays keeps its note, unless that would
// spoil a tune that could be saved.
pub fn Lines.kept_on(self, pieces: [Piece]) -> Lines {
  require tabletop.can_lay(pieces)
  spec fits = not @holders.has(none) and water_in(@notes, @holders) <= 750
  spec only_spares_go = every holder in @holders {
    if holder is some(piece) { pieces.has(piece) }
  }

  spec none_come_out = every piece in pieces { @pieces.has(piece) }
  claim terminates
  claim never panics
  claim result.pieces == pieces and result.notes == @notes
  claim if only_spares_go and (fits or none_come_out) { result.holders == @holders }
  claim every i, holder in @holders {
    if holder is some(piece) and pieces.has(piece) and result.holders[i] != holder {
      is_gentlest(pieces, @notes, @holders, result.holders)
    }
  }

  staying = @holders.map(holder => still_out(pieces, holder))
  prove if only_spares_go { staying == @holders }
  prove if only_spares_go and (fits or none_come_out) {
    wastes_no_glass(pieces, @notes, @holders) and spoils_nothing(pieces, @notes, @holders)
  }

  patched = with_spares(pieces, @notes, staying)
  Lines { pieces, notes: @notes, holders: rescue(pieces, @notes, @holders, patched) else patched }
}

pub fn Lines.plan(self) -> Plan {
  claim terminates
  claim never panics
  claim are_sound(glassware(@pieces), result.parts)
  claim is_permutation(result.notes() + result.left_out, @notes)
  claim result.drops == water_in(@notes, @holders)
  claim every part in result.parts { @holders.has(@pieces[part.place]) }
  claim result.left_out.is_empty() == not @holders.has(none)
  claim every i, note in @notes {
    if @holders[i] is some(piece) {
      any part in result.parts { part.note == note and @pieces[part.place] == piece }
    } else {
      result.left_out.has(note)
    }
  }

  var parts = List<Part>(), left_out = List<Note>()
  for i, note in @notes {
    invariant are_sound(glassware(@pieces), parts)
    invariant every part in parts { @holders[..i].has(@pieces[part.place]) }
    invariant is_permutation(parts.map(part => part.note) + left_out, @notes[..i])
    invariant left_out.is_empty() == not @holders[..i].has(none)
    invariant parts.sum(part => part.line)
      == range_list(0, i).sum(j => line_of(@holders[j], @notes[j]))
    invariant every j in 0..i {
      if @holders[j] is some(piece) {
        any part in parts { part.note == @notes[j] and @pieces[part.place] == piece }
      } else {
        left_out.has(@notes[j])
      }
    }

    if @holders[i] is some(piece) {
      parts.push(Part { note, place: place_of(@pieces, piece), line: line_on(piece, note) })
    } else {
      left_out.push(note)
    }
  }

  Plan(parts, left_out)
}

// Each of the tune's notes either has one glass or is left out, and no other note is in the plan.
pub proof fn the_plan_accounts_for_the_tune(lines: Lines, tune: Tune) {
  require lines.notes == tune.notes()
  claim if lines.plan() returns plan {
    every note: Note {
      (plan.notes() + plan.left_out).count(other => other == note)
        == min(tune.times_played(note), 1)
    }
  }

  if lines.plan() returns plan {
    every_note_is_accounted_for(tune, lines.notes, plan.notes() + plan.left_out)
  }
}

// So a key or a table that the page offers never brings another warning.
pub proof fn warns_just_when_the_tune_does_not_fit(lines: Lines) {
  claim (lines.plan().trouble(glasses_of(lines.pieces)) is none)
    == is_playable(glassware(lines.pieces), lines.notes)

  (pieces, notes, holders) = (lines.pieces, lines.notes, lines.holders)
  if not holders.has(none) { holders_make_an_assignment(pieces, notes, holders) }
  prove every places: List<Int> {
    if is_assignment(glassware(pieces), notes, places)
        and drops_needed(glassware(pieces), notes, places) <= 750 {
      not holders.has(none) and water_in(notes, holders) <= 750
    }
  } by {
    an_assignment_makes_holders(pieces, notes, places)
  }
}

// Whether fresh lines would skip fewer of the tune's notes, or as many and make the water go round.
pub fn Lines.are_worth_redrawing(self, tune: Tune) -> Bool {
  require tabletop.can_lay(@pieces) and @notes == tune.notes()
  claim never panics
  claim if Lines.new(@pieces, tune) returns fresh {
    result
      == (skipped(tune, @notes, fresh.holders) < skipped(tune, @notes, @holders)
        or (skipped(tune, @notes, fresh.holders) == skipped(tune, @notes, @holders)
          and water_in(@notes, fresh.holders) <= 750 < water_in(@notes, @holders)))
  }

  claim result or skips_fewest(@pieces, tune, @notes, @holders)

  // The offer is in the warning, so there has to be one.
  claim if result { @plan().trouble(glasses_of(@pieces)) is not none }

  faults = @faults(tune)
  faults != faultless and Lines(@pieces, tune).faults(tune) < faults
}

// `skips` counts every repeat. It comes first, so it outweighs the water when these are compared.
data Faults { skips: Int, lacks_water: Bool }
Faults is Ordered

const faultless = Faults { skips: 0, lacks_water: false }

fn Lines.faults(self, tune: Tune) -> Faults {
  claim result.skips == skipped(tune, @notes, @holders)
  claim result.lacks_water == (water_in(@notes, @holders) > 750)

  Faults {
    skips: tune.steps.count(step => @notes.find(step.note) is some(i) and @holders[i] is none),
    lacks_water: drops_for(@notes, @holders) > total_drops,
  }
}

fn still_out(pieces: [Piece], holder: Piece?) -> Piece? {
  if pieces.has(try holder) { holder } else { none }
}

// Each note that has no glass, in turn, gets the spare one that takes the least water for it.
fn with_spares(pieces: [Piece], notes: [Note], staying: [Piece?]) -> List<Piece?> {
  proved require are_held(pieces, notes, staying)
  claim are_held(pieces, notes, result) and wastes_no_glass(pieces, notes, result)
  claim every i, holder in staying { holder is none or result[i] == holder }
  claim if wastes_no_glass(pieces, notes, staying) { result == staying }

  var holders: List<Piece?> = staying
  for i, note in notes {
    if holders[i] is not none { continue }
    spares = pieces.filter(piece => not holders.has(piece) and piece.glass().reaches(note))
    holders[i] = spares.min_by(piece => (line_on(piece, note), Int(piece)))
  }

  holders
}

// Moves as few lines as it can, if that gives every note a glass or makes the water go round. It's
// none if `patched` does as well.
fn rescue(pieces: [Piece], notes: [Note], before: [Piece?], patched: [Piece?]) -> List<Piece?>? {
  proved require before.size == notes.size and are_held(pieces, notes, patched)
  claim if result is some(holders) { is_gentlest(pieces, notes, before, holders) }
  claim if result is none { spoils_nothing(pieces, notes, patched) }
  claim if spoils_nothing(pieces, notes, patched) { result is none }

  is_complete = not patched.has(none)
  if is_complete and drops_for(notes, patched) <= total_drops { return none }

  // In the cupboard's order, so that a tie doesn't depend on where the glasses stand.
  ordered = cupboard.in_order(pieces)
  homes = before.map(holder => ordered.find(try holder))
  found = reassign(glasses_of(ordered), notes, homes)
  prove every other: List<Piece?> {
    if is_whole(pieces, notes, other) { found is not none }
  } by {
    holders_make_an_assignment(ordered, notes, other)
  }

  places = try found
  holders = places.map(place => some(ordered[place]))
  proof the_search_finds_the_gentlest(pieces, ordered, notes, before, homes, places, holders)
  if is_complete and drops_for(notes, holders) > total_drops { none } else { holders }
}

fn drops_for(notes: [Note], holders: [Piece?]) -> Int {
  proved require holders.size == notes.size
  claim result == water_in(notes, holders)

  var drops = 0
  for i, note in notes {
    if holders[i] is some(piece) { drops += line_on(piece, note) }
  }

  drops
}

fn line_on(piece: Piece, note: Note) -> Int { piece.glass().fill_line(note) }
