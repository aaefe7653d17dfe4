import ./cupboard { Piece }
import ./helpers { plain_glass }

test "a note gives up its cheapest glass to one that has no other" {
  glasses = [plain_glass(68, 72), plain_glass(71, 75)]
  expect assign(glasses, [72]) == [0]
  expect assign(glasses, [72, 69]) == [1, 0]
  expect drops_needed(glasses, [72, 69], [1, 0]) == 600
}

test "the glass that takes the least water is chosen, wherever it stands" {
  expect assign([plain_glass(70, 75), plain_glass(70, 73), plain_glass(70, 74)], [72]) == [1]
}

test "there's no assignment if a note is out of reach, or two need the same glass" {
  glasses = [plain_glass(68, 72), plain_glass(75, 79)]
  expect assign(glasses, [73]) is none
  expect assign(glasses, [69, 70]) is none
  expect assign([], [69]) is none
}

test "no notes need no glasses" { expect assign([], []) == [] }

test "in a tie, the earlier notes get the earlier glasses" {
  glasses = List.filled(3, plain_glass(70, 74))
  expect assign(glasses, each([72, 73], [73, 72])) == [0, 1]
}

// Tries every assignment in order, and keeps the first that takes the least water.
fn slowly(glasses: [Glass], notes: [Note], chosen: [Int]) -> (Int, List<Int>)? {
  note = notes.get(chosen.size) else return (0, chosen)
  var found = List<(Int, List<Int>)>()
  for place, glass in glasses {
    if chosen.has(place) or not glass.reaches(note) { continue }
    (drops, places) = slowly(glasses, notes, chosen + [place]) else continue
    found.push((drops + glass.fill_line(note), places))
  }

  found.min_by(((drops, _)) => drops)
}

// The cupboard's glasses reach from 64 to 88.
type NearNote = Int where 63 <= it <= 89
type NoteCount = Int where 0 <= it <= 6

test "the search agrees with trying every assignment" (
  pieces: [Piece; 12],
  drawn: [NearNote; 6],
  count: NoteCount,
) {
  glasses = pieces.map(piece => piece.glass())
  notes = drawn[..count].map(note => Note(note))
  expect assign(glasses, notes) == slowly(glasses, notes, []).map(((_, places)) => places)
}

// There are 392,748 ways to assign these.
test "twelve notes are assigned among all eighteen glasses" {
  glasses = Piece.all.map(piece => piece.glass())
  notes = List.filled_by(12, i => Note(72 + i))
  places = assign(glasses, notes) else panic("there's no assignment")
  expect drops_needed(glasses, notes, places) == 547
}

test "a note stays at home though another glass takes less water, unless it's in the way" {
  glasses = [plain_glass(70, 73), plain_glass(70, 74), plain_glass(71, 75)]
  expect reassign(glasses, [72], [2]) == [2]
  expect reassign(glasses, [72, 75], [2, none]) == [0, 2]
  expect reassign(glasses, [72, 76], [2, none]) is none
}

test "notes stay at home for every drop that there is, but not for one more" {
  (highest, place) = each((7950, 1), (7951, 2))
  glasses = [plain_glass(67, 72), Glass { highest, span: 400, capacity: 400 }, plain_glass(75, 78)]
  expect reassign(glasses, [67, 77], [0, 1]) == [0, place]
}

test "if there's too little water either way, the notes stay at home" {
  glasses = [plain_glass(67, 72), plain_glass(76, 81), plain_glass(76, 80)]
  expect reassign(glasses, [67, 77], [0, 1]) == [0, 1]
}
