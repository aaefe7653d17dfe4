fn notes_of(text: Str) -> List<Int> { parse("", text).steps.map(step => Int(step.note)) }

test "a note is in the fifth octave unless it says otherwise" {
  expect notes_of("C d E f G a B") == [72, 74, 76, 77, 79, 81, 83]
  expect notes_of("G4, C6 |\n A3") == [67, 84, 57]
}

test "any kind of space separates notes, as in text that's pasted from a web page" {
  expect notes_of("C\u{a0}D\u{3000}E\u{2028}F \u{2009}") == [72, 74, 76, 77]
}

test "sharps and flats can be typed either way, and may cross an octave" {
  expect notes_of("F# F♯ bb B♭4 Cb B#") == [78, 78, 82, 70, 71, 84]
}

test "marks after a note set its length" {
  expect parse("", "C/ C C. C- C4-- C—").steps.map(step => step.halves) == [1, 2, 3, 4, 6, 6]
}

test "a word that isn't a note is named" {
  word = each("H", "C9", "C##", "-", "C-/", "Cé", "é", "C--------")
  expect parse("", "C {word} D") fails Misprint.not_a_note(word)
}

test "a tune has from 1 to 200 notes" {
  expect parse("", " | ") fails Misprint.blank
  expect notes_of("C ".repeat(200)).size == 200
  expect parse("", "C ".repeat(201)) fails Misprint.too_long
}

test "any text is either read or refused" (text: Text) {
  tune = parse("", "C{text}") catch _ { return }
  expect not tune.steps.is_empty()
}

test "a note's name reads back as that note" {
  note: Note = each(36..108)
  expect notes_of(pitch.name(note)) == [note]
}

test "the notes that are played most come first" {
  expect parse("", "C E E G G G").notes() == [79, 76, 72]
}

test "transposing keeps the rhythm and the words" {
  expect parse("", "C E-", lyrics: "tra la").transposed(2) == parse("", "D F#-", lyrics: "tra la")
}

test "the ends of the notation can be moved as far as any other note" {
  tune = parse("", "Cb2 A7 B#7")
  expect tune.transposed(24).notes() == [59, 129, 132]
  expect tune.transposed(-24).notes() == [11, 81, 84]
}
