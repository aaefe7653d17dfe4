part of offer

// Where the glasses that are at `places` in `from` stand in `to`.
spec fn carried(from: [Piece], to: [Piece], places: [Int]) -> [Int] {
  places.map(place => to.find(from[place]) else -1)
}

// An assignment is as good on any table that has the glasses that it uses.
proof fn carries_over(from: [Piece], to: [Piece], notes: [Note], places: [Int]) {
  require max(max(from.size, to.size), notes.size) <= Size.max_items()
  require are_different(from) and is_assignment(glassware(from), notes, places)
  require every place in places { to.has(from[place]) }
  claim is_assignment(glassware(to), notes, carried(from, to, places))
  claim drops_needed(glassware(to), notes, carried(from, to, places))
    == drops_needed(glassware(from), notes, places)
}

// Different numbers that are all in `pool` can't outnumber it.
proof fn pigeonhole(numbers: [Int], pool: [Int]) {
  require every i, number in numbers {
    pool.has(number) and every earlier in 0..i { numbers[earlier] != number }
  }

  claim numbers.size <= pool.size

  last = numbers.last() else return
  at = pool.find(last) else return
  pigeonhole(numbers[..numbers.size - 1], pool.without(at))
}

proof fn every_key_has_as_many_notes(tune: Written, shift: Shift) {
  claim tune.transposed(shift).notes().size == tune.notes().size

  written = tune.notes().map(note => Int(note) + shift)
  moved = tune.transposed(shift).notes().map(note => Int(note))
  pigeonhole(written, moved)
  pigeonhole(moved, written)
}

proof fn the_cupboard_fits_it_too(pieces: [Piece], notes: List<Note>) {
  require is_allowed(pieces) and is_playable(glassware(pieces), notes)
  claim notes.size <= 12 and is_playable(glassware(Piece.all), notes)

  prove every places: List<Int> {
    if is_assignment(glassware(pieces), notes, places)
        and drops_needed(glassware(pieces), notes, places) <= 750 {
      notes.size <= 12 and is_playable(glassware(Piece.all), notes)
    }
  } by {
    prove every place in places { range_list(0, pieces.size)[place] == place }
    pigeonhole(places, range_list(0, pieces.size))
    carries_over(pieces, Piece.all, notes, places)
  }
}

proof fn the_cupboards_best_makes_the_best_table(notes: [Note], best: [Int], row: [Piece]) {
  require 1 <= notes.size <= 12 and is_playable(glassware(Piece.all), notes)
  require is_assignment(glassware(Piece.all), notes, best)
  require every other: List<Int> {
    if is_assignment(glassware(Piece.all), notes, other) {
      drops_needed(glassware(Piece.all), notes, best)
        <= drops_needed(glassware(Piece.all), notes, other)
    }
  }

  require is_permutation(row, best.map(place => Piece.all[place]))
  claim is_best_table(row, notes)

  prove is_allowed(row)

  carries_over(Piece.all, row, notes, best)
  prove every pieces: List<Piece> {
    every places: List<Int> {
      if is_allowed(pieces) and is_assignment(glassware(pieces), notes, places) {
        drops_needed(glassware(Piece.all), notes, best)
          <= drops_needed(glassware(pieces), notes, places)
      }
    }
  } by {
    carries_over(pieces, Piece.all, notes, places)
  }
}
