// The table that the page offers to lay for a tune.
import ./arrangement { lined_up }
import ./assignment { assign, drops_needed, is_assignment }
import ./cupboard { Piece, are_different, glasses_of, glassware }
import ./lines { Lines }
import ./pitch { Note }
import ./plan { is_playable, is_preferred, nearest_shift }
import ./tabletop { is_allowed, max_glasses }
import ./tune { Shift, Tune, Written }

part proofs/offer

pub data Offer { shift: Shift, pieces: List<Piece> }

// A tune of up to twelve notes fits some table just when it fits the whole cupboard, so there's no
// need to try the tables one by one.
pub fn offer_for(tune: Written, from: Shift) -> Offer? {
  claim terminates
  claim never panics
  claim if result is some(offer) {
    is_best_table(offer.pieces, tune.transposed(offer.shift).notes())
  }

  claim every pieces: List<Piece> {
    every shift: Shift {
      if tune.steps.size > 0
          and is_allowed(pieces)
          and is_playable(glassware(pieces), tune.transposed(shift).notes()) {
        result is some(offer) and is_preferred(offer.shift, shift, from)
      }
    }
  }

  prove every pieces: List<Piece> {
    every shift: Shift {
      if tune.steps.size > 0
          and is_allowed(pieces)
          and is_playable(glassware(pieces), tune.transposed(shift).notes()) {
        1 <= tune.notes().size <= 12
          and is_playable(glassware(Piece.all), tune.transposed(shift).notes())
      }
    }
  } by {
    every_key_has_as_many_notes(tune, shift)
    the_cupboard_fits_it_too(pieces, tune.transposed(shift).notes())
  }

  if not 1 <= tune.notes().size <= max_glasses { return none }
  shift = try nearest_shift(glasses_of(Piece.all), tune, from)
  Offer { shift, pieces: best_table(tune.transposed(shift)) }
}

// The tune fits, no glass is spare, and no other table has lines for it that take less water.
spec fn is_best_table(pieces: [Piece], notes: [Note]) -> Bool {
  is_allowed(pieces)
    and pieces.size == notes.size
    and is_playable(glassware(pieces), notes)
    and any places: List<Int> {
      is_assignment(glassware(pieces), notes, places)
        and is_least(drops_needed(glassware(pieces), notes, places), notes)
    }
}

spec fn is_least(drops: Int, notes: [Note]) -> Bool {
  every pieces: List<Piece> {
    every places: List<Int> {
      if is_allowed(pieces) and is_assignment(glassware(pieces), notes, places) {
        drops <= drops_needed(glassware(pieces), notes, places)
      }
    }
  }
}

fn best_table(tune: Tune) -> List<Piece> {
  proved require 1 <= tune.notes().size <= 12 and is_playable(glassware(Piece.all), tune.notes())
  claim is_best_table(result, tune.notes())

  notes = tune.notes()
  places = assign(glasses_of(Piece.all), notes) else panic("the tune doesn't fit")
  pieces = places.map(place => Piece.all[place])
  row = lined_up(pieces, Lines(pieces, tune).plan())
  proof the_cupboards_best_makes_the_best_table(notes, places, row)
  row
}
