fn toggle(edit top: Tabletop, piece: Piece) {
  if toggled(top.pieces, piece) is some(pieces) { top.lay(pieces) }
}

test "a glass that's put away gives its water to the jug, and comes back empty at the right end" {
  var top = Tabletop.after_dinner(0)
  toggle(edit top, :amber_goblet)
  expect top.water.levels == [60, 50, 42, 45, 35, 37, 30, 22] and top.water.jug == 429
  toggle(edit top, :amber_goblet)
  expect top.water.levels == [60, 50, 42, 45, 35, 37, 30, 22, 0] and top.water.jug == 429
  expect top.pieces.last() == :amber_goblet
}

test "the table holds one to twelve glasses, each once" {
  expect toggled([:sky_bell], :sky_bell) is none
  expect toggled(Piece.all[..11], :sky_bell)?.size == 12
  expect toggled(Piece.all[..12], :sky_bell) is none
  expect not can_lay([:sky_bell, :teal_coupe, :sky_bell])
}

type Deed = toggle(Piece) | pour(Piece, drops: i16) | turn_round

test "whatever is done, each glass has just what was poured in since it came out" (
  deeds: List<Deed>,
) {
  var top = Tabletop.after_dinner(0)
  var held = Map.of(top.pieces, piece => (piece, piece.capacity / 4))
  for deed in deeds {
    match deed {
      :toggle(piece) => {
        toggle(edit top, piece)
        if held.has(piece) {
          if held.size > 1 { _ = held.swap_remove(piece) }
        } else if held.size < 12 {
          held[piece] = 0
        }
      }
      :pour(piece, drops) => {
        place = top.pieces.find(piece) else continue
        held[piece] += top.pour(place, drops)
      }
      :turn_round => top.lay(top.pieces.reversed())
    }

    expect top.pieces.size == held.size and top.water.jug == 750 - held.values().sum()
    expect top.water.levels == top.pieces.map(piece => held[piece])
  }
}
