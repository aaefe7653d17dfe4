// The table that the page offers to lay for a tune.
import ./arrangement { lined_up, plan_for }
import ./assignment { assign }
import ./cupboard { Piece, glasses_of }
import ./plan { nearest_shift }
import ./tabletop { max_glasses }
import ./tune { Shift, Tune, Written }

pub data Offer { shift: Shift, pieces: List<Piece> }

// A tune of up to twelve notes fits some table just when it fits the whole cupboard, so there's no
// need to try the tables one by one.
pub fn offer_for(tune: Written, from: Shift) -> Offer? {
  if tune.notes().size > max_glasses { return none }
  shift = try nearest_shift(glasses_of(Piece.all), tune, from)
  Offer { shift, pieces: best_table(tune.transposed(shift)) }
}

fn best_table(tune: Tune) -> List<Piece> {
  places = assign(glasses_of(Piece.all), tune.notes()) else panic("the tune doesn't fit")
  pieces = places.map(place => Piece.all[place])
  lined_up(pieces, plan_for(pieces, tune))
}
