import ./lines { Lines }
import ./tune

test "a glass changes places with its neighbor, if it has one" {
  row: List<Piece> = [:sky_bell, :teal_coupe, :plum_sherry]
  expect moved(row, 1, :left) == [:teal_coupe, :sky_bell, :plum_sherry]
  expect moved(row, 1, :right) == [:sky_bell, :plum_sherry, :teal_coupe]
  expect moved(row, 0, :left) is none and moved(row, 2, :right) is none
}

test "spare glasses are lined up last, in the order that they had" {
  row: List<Piece> = [:plum_sherry, :jade_claret, :ruby_balloon, :amber_goblet, :rose_cordial]
  expect lined_up(row, Lines(row, tune.parse("", "G C")).plan())
    == [:amber_goblet, :jade_claret, :plum_sherry, :ruby_balloon, :rose_cordial]
}
