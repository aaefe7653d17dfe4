import ./pitch

test "the offer is in the nearest key to the present one, which needn't be the written one" {
  // The cupboard reaches from E4 to E6.
  (from, shift) = each((-24, -8), (5, 5), (24, 16))
  expect offer_for(tune.parse("", "C"), from)?.shift == shift
}

test "of two keys that are as near, the offer takes the lower, even if it needs more water" {
  // This takes 781 drops as it's written, 740 a semitone down, and 501 a semitone up.
  expect offer_for(tune.parse("", "G4 B4 C C# D Eb Bb C6 D6 Eb6"), 0)?.shift == -1
}

// A tune of two notes needs just two glasses, so every table can be tried.
fn least_drops(tune: Tune) -> Int? {
  var found = List<Int>()
  for i, first in Piece.all {
    for second in Piece.all[..i] {
      plan = Lines([first, second], tune).plan()
      if plan.left_out.is_empty() { found.push(plan.drops) }
    }
  }

  found.min()
}

test "the offer for two notes agrees with trying every pair of glasses in every key" {
  pair = tune.parse("", "C4 {pitch.name(each(61, 62, 64, 67, 84, 85))}")
  keys = List
    .filled_by(49, i => Shift(i - 24))
    .filter(shift => least_drops(pair.transposed(shift)) is not none)
  for from in -24..=24 {
    offer = offer_for(pair, from)
    expect offer?.shift == keys.min_by(shift => ((shift - from).abs(), shift))
    if offer is some(it) {
      moved = pair.transposed(it.shift)
      expect it.pieces.size == 2 and least_drops(moved) == Lines(it.pieces, moved).plan().drops
    }
  }
}
