const goblet = Glass { highest: 7400, span: 600, capacity: 200 }

test "the second half of the water lowers the note more than the first" {
  expect goblet.pitch_with(0) == 7400
  expect goblet.pitch_with(100) == 7200
  expect goblet.pitch_with(200) == 6800
}

test "a glass reaches the notes at both ends of its range, and none beyond" {
  expect goblet.reaches(74) and goblet.reaches(68)
  expect not goblet.reaches(75) and not goblet.reaches(67)
}

test "no amount of water comes closer to a note than its fill line" {
  note: Note = each(66..77)
  error = (goblet.pitch_with(goblet.fill_line(note)) - note * 100).abs()
  for drops in 0..=200 {
    expect error <= (goblet.pitch_with(drops) - note * 100).abs()
  }
}
