import random
import ./songbook { songs }
import ./tabletop { toggled }

fn toggle(edit lines: Lines, piece: Piece) {
  lines = lines.kept_on(toggled(lines.pieces, piece) else panic("the table is at its limit"))
}

test "a note that takes the same water in two glasses stays with one of them" {
  high_c = tune.parse("", "C6")
  expect Lines([:rose_cordial, :plum_sherry], high_c).plan().part_at(0)?.line == 84
  expect Lines([:plum_sherry, :rose_cordial], high_c).plan().part_at(1)?.line == 84
}

test "a table of nine is planned just as it stands" (setting: cupboard.Setting) {
  pieces = cupboard.ready_made(setting)
  for song in songs {
    plan = Lines(pieces, song).plan()
    (chosen, places) = serve(glasses_of(pieces), song.notes())
    expect plan.parts.map(part => part.note) == chosen
    expect plan.parts.map(part => part.place) == places
    expect plan.drops == drops_needed(glasses_of(pieces), chosen, places)
    expect plan.left_out == song.notes().filter(note => not chosen.has(note))
  }
}

test "a glass that comes out takes the most played note that has none, and the first in a tie" {
  (notes, taken) = each(("D6 Eb6 Eb6", 87), ("D6 Eb6", 86), ("Eb6 D6", 87), ("E6 E6 D6", 86))
  var lines = Lines([:ruby_balloon], tune.parse("", notes))
  toggle(edit lines, :plum_sherry)
  expect lines.plan().part_at(1)?.note == taken
}

test "in a tune that can't be whole, a note that loses its glass takes none from a rarer note" {
  var lines = Lines([:rose_cordial, :plum_sherry], tune.parse("", "D6 D6 E6"))
  toggle(edit lines, :plum_sherry)
  expect lines.plan().left_out == [86] and lines.plan().part_at(0)?.note == 88
}

test "a line moves over for a note only if that makes the tune whole" {
  (notes, holder) = each(("G A", Piece.violet_martini), ("G A C2", :cobalt_flute))
  var lines = Lines([:jade_claret, :cobalt_flute, :violet_martini], tune.parse("", notes))
  expect lines.holders[1] == :cobalt_flute
  toggle(edit lines, :jade_claret)
  expect lines.holders[1] == holder
}

// What happens if no line has to move, when `piece` has just come or gone. One that comes takes the
// first note that it can, and the note of one that goes passes to the spare that takes least water.
fn with_no_line_moved(before: Lines, pieces: [Piece], piece: Piece) -> List<Piece?> {
  var holders = before.holders
  for i, note in before.notes {
    if pieces.has(piece) and holders[i] is none and piece.glass().reaches(note) {
      holders[i] = piece
      break
    }

    if holders[i] == piece {
      holders[i] = Piece.all
        .filter(it => pieces.has(it) and not before.holders.has(it) and it.glass().reaches(note))
        .sorted_by(it => it.glass().fill_line(note))
        .first()
    }
  }

  holders
}

fn every_assignment(pieces: [Piece], notes: [Note]) -> List<List<Piece?>> {
  var ways: List<List<Piece?>> = [[]]
  for note in notes {
    reaching = pieces.filter(it => it.glass().reaches(note))
    ways = ways.flat_map(way => reaching.filter(it => not way.has(it)).map(it => way + [some(it)]))
  }

  ways
}

// What's wrong with `holders`, the worst first: a note with no glass, too little water, how many of
// her lines have moved, and the drops.
fn faults(before: Lines, pieces: [Piece], holders: [Piece?]) -> ((Bool, Bool), Int, Int) {
  var drops = 0, moves = 0
  for i, note in before.notes {
    if holders[i] is some(piece) { drops += piece.glass().fill_line(note) }
    if before.holders[i] is some(piece) and pieces.has(piece) and holders[i] != piece { moves += 1 }
  }

  ((holders.has(none), drops > 750), moves, drops)
}

// The low glasses are the thirsty ones, so these run short of water as well as of glasses.
test "a long evening at the cupboard agrees with trying every assignment" (seed: u8) {
  var chance = random.new(seed)
  written = List.filled_by(6, _ => pitch.name(65 + chance.below(14))).join(" ")
  var lines = Lines(cupboard.ready_made(0), tune.parse("", written))
  for _ in 0..30 {
    piece = Piece.all[chance.below(14)]
    var pieces = toggled(lines.pieces, piece) else continue
    after = lines.kept_on(pieces)
    plain = with_no_line_moved(lines, pieces, piece)
    least = every_assignment(pieces, lines.notes).map(way => faults(lines, pieces, way)).min()
    if least is some(best) and best.0 < faults(lines, pieces, plain).0 {
      expect faults(lines, pieces, after.holders) == best
    } else {
      expect after.holders == plain
    }

    chance.shuffle(edit pieces)
    lines = after.kept_on(pieces)
    expect lines.holders == after.holders
  }
}
