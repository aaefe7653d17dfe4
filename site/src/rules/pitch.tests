test "notes are named with their octave, which begins at C" {
  expect name(59) == "B3" and name(60) == "C4" and name(78) == "F♯5" and name(82) == "B♭5"
}

test "pitches are at concert pitch" {
  expect hertz(6900) == 440.0 and hertz(8100) == 880.0
  expect hertz(7200).to_fixed(2) == "523.25"
}

test "a pitch is in tune within twelve cents either way" {
  expect is_in_tune(7188, 72) and is_in_tune(7212, 72)
  expect not is_in_tune(7187, 72) and not is_in_tune(7213, 72)
}

test "the nearest note may be above or below" {
  expect nearest_note(7249) == 72 and nearest_note(7251) == 73
}
