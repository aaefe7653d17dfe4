import ./songbook { songs }

test "a glass changes places with its neighbor, if it has one" {
  row: List<Piece> = [:sky_bell, :teal_coupe, :plum_sherry]
  expect moved(row, 1, :left) == [:teal_coupe, :sky_bell, :plum_sherry]
  expect moved(row, 1, :right) == [:sky_bell, :plum_sherry, :teal_coupe]
  expect moved(row, 0, :left) is none and moved(row, 2, :right) is none
}

test "spare glasses are lined up last, in the order that they had" {
  row: List<Piece> = [:plum_sherry, :jade_claret, :ruby_balloon, :amber_goblet, :rose_cordial]
  expect lined_up(row, plan_for(row, tune.parse("", "G C")))
    == [:amber_goblet, :jade_claret, :plum_sherry, :ruby_balloon, :rose_cordial]
}

test "a note that takes the same water in two glasses stays with one of them" {
  high_c = tune.parse("", "C6")
  expect plan_for([:rose_cordial, :plum_sherry], high_c).part_at(0)?.line == 84
  expect plan_for([:plum_sherry, :rose_cordial], high_c).part_at(1)?.line == 84
}

test "a table of nine is planned just as it stands" (setting: cupboard.Setting) {
  pieces = cupboard.ready_made(setting)
  for song in songs {
    expect plan_for(pieces, song) == Plan.for_tune(glasses_of(pieces), song)
  }
}
