// Serving the most played notes first skips the fewest. Up to any point in that order, no other way
// gives glasses to more notes, and a later note is never played more than an earlier one.
part of lines

// A note has no glass only if there's no way to give one to it and to the earlier notes that have.
spec fn serves_in_turn(pieces: [Piece], notes: [Note], holders: [Piece?]) -> Bool {
  every other: List<Piece?> {
    every i in 0..notes.size {
      if are_held(pieces, notes, other) and holders[i] is none and other[i] is not none {
        any earlier in 0..i { holders[earlier] is not none and other[earlier] is none }
      }
    }
  }
}

proof fn fresh_lines_serve_in_turn(
  pieces: [Piece],
  ordered: [Piece],
  notes: [Note],
  holders: [Piece?],
) {
  require max(ordered.size, notes.size) <= Size.max_items() and notes.all_distinct(note => note)
  require every piece in pieces { ordered.has(piece) }
  require holders.size == notes.size
  require every i, note in notes {
    (holders[i] is not none) == served(glassware(ordered), notes).has(note)
  }

  claim serves_in_turn(pieces, notes, holders)

  prove every other: List<Piece?> {
    every i in 0..notes.size {
      if are_held(pieces, notes, other) and holders[i] is none and other[i] is not none {
        any earlier in 0..i { holders[earlier] is not none and other[earlier] is none }
      }
    }
  } by {
    an_earlier_note_loses_its_glass(ordered, notes, other, i)
  }
}

proof fn an_earlier_note_loses_its_glass(pieces: [Piece], notes: [Note], other: [Piece?], i: Int) {
  spec glasses = glassware(pieces)

  require max(pieces.size, notes.size) <= Size.max_items() and notes.all_distinct(note => note)
  require are_held(pieces, notes, other) and 0 <= i < notes.size and other[i] is not none
  require not served(glasses, notes).has(notes[i])

  claim any earlier in 0..i {
    served(glasses, notes).has(notes[earlier]) and other[earlier] is none
  }

  serving.had_its_turn(glasses, notes, i)
  serving.none_is_served_twice(glasses, notes[..i])
  wanted = served(glasses, notes[..i]) + [notes[i]]
  if every earlier in 0..i {
    if wanted.has(notes[earlier]) { other[earlier] is not none }
  } {
    held_notes_can_be_assigned(pieces, notes, other, wanted)
  }
}

proof fn held_notes_can_be_assigned(
  pieces: [Piece],
  notes: [Note],
  holders: [Piece?],
  wanted: [Note],
) {
  require max(pieces.size, wanted.size) <= Size.max_items() and are_held(pieces, notes, holders)
  require wanted.all_distinct(note => note)
  require every note in wanted { notes.find(note) is some(i) and holders[i] is not none }
  claim serving.can_be_assigned(glassware(pieces), wanted)

  theirs = wanted.map(note => holders[notes.find(note) else 0])
  holders_make_an_assignment(pieces, wanted, theirs)
}

// Which of the first `end` notes have a glass.
spec fn held(holders: [Piece?], end: Int) -> [Int] {
  range_list(0, end).filter(i => holders[i] is not none)
}

// `ours` gives glasses to the same notes as `holders` does before `end`, and to no others. If
// `other` uses a glass that it doesn't, its note has a glass already, and can move there. That
// brings the two closer, and in the end `other` uses no glass that `ours` doesn't.
proof fn no_way_holds_more(
  pieces: [Piece],
  notes: [Note],
  holders: [Piece?],
  ours: [Piece?],
  other: [Piece?],
  end: Int,
) {
  require 0 <= end <= notes.size <= Size.max_items() and holders.size == notes.size
  require serves_in_turn(pieces, notes, holders)
  require are_held(pieces, notes, ours) and are_held(pieces, notes, other)
  require every i, holder in ours { (holder is not none) == (i < end and holders[i] is not none) }
  decreases range_list(0, end).count(i => ours[i] != other[i])
  claim held(other, end).size <= held(holders, end).size

  if held(other, end).first_where(i => not ours.has(other[i])) is some(at) {
    closer = ours.with_item_at(at, other[at])

    // `closer` shows that this note could have had a glass in its turn.
    prove are_held(pieces, notes, closer)

    // So it got one.
    prove holders[at] is not none
    count_differs_at(range_list(0, end), at, i => closer[i] != other[i], i => ours[i] != other[i])
    no_way_holds_more(pieces, notes, holders, closer, other, end)
  } else {
    pigeonhole(held(other, end), i => other[i], held(holders, end).map(i => ours[i]))
  }
}

spec fn skipped_before(tune: Tune, notes: [Note], holders: [Piece?], end: Int) -> Int {
  tune.steps.count(step => notes.find(step.note) is some(i) and i < end and holders[i] is none)
}

proof fn one_more_note(tune: Tune, notes: [Note], holders: [Piece?], at: Int) {
  require 0 <= at < notes.size and holders.size == notes.size and notes.find(notes[at]) == at
  claim held(holders, at + 1).size == held(holders, at).size + Int(holders[at] is not none)
  claim skipped_before(tune, notes, holders, at + 1) - skipped_before(tune, notes, holders, at)
    == if holders[at] is none { tune.times_played(notes[at]) } else { 0 }
}

// Each note that `holders` is ahead by is worth at least `plays`, since it's played that often.
proof fn stays_ahead(
  tune: Tune,
  notes: [Note],
  holders: [Piece?],
  other: [Piece?],
  end: Int,
  plays: Int,
) {
  require 0 <= end <= notes.size and holders.size == notes.size and other.size == notes.size
  require are_ranked(tune, notes)
  require every at in 0..=notes.size { held(other, at).size <= held(holders, at).size }
  require end == 0 or plays <= tune.times_played(notes[end - 1])
  claim skipped_before(tune, notes, other, end) - skipped_before(tune, notes, holders, end)
    >= plays * (held(holders, end).size - held(other, end).size)

  if end > 0 {
    last = tune.times_played(notes[end - 1])
    stays_ahead(tune, notes, holders, other, end - 1, last)
    one_more_note(tune, notes, holders, end - 1)
    one_more_note(tune, notes, other, end - 1)
  }
}

proof fn serving_in_turn_skips_fewest(
  pieces: [Piece],
  tune: Tune,
  notes: [Note],
  holders: [Piece?],
) {
  require notes.size <= Size.max_items() and are_ranked(tune, notes)
  require are_held(pieces, notes, holders) and serves_in_turn(pieces, notes, holders)
  claim skips_fewest(pieces, tune, notes, holders)

  prove every other: List<Piece?> {
    if are_held(pieces, notes, other) {
      skipped(tune, notes, holders) <= skipped(tune, notes, other)
    }
  } by {
    prove every end in 0..=notes.size { held(other, end).size <= held(holders, end).size } by {
      ours = range_list(0, notes.size).map(i => if i < end { holders[i] } else { none })
      no_way_holds_more(pieces, notes, holders, ours, other, end)
    }

    stays_ahead(tune, notes, holders, other, notes.size, 0)
  }
}
