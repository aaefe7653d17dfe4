import ./lines { Lines }
import ./pitch
import ./plan
import ./songbook { songs }
import ./tune { Written }
import ./water

// Silent Night has eleven different notes, so it needs more glasses.
const short_songs: List<Written> = songs.filter(song => song.title != "Silent Night")

test "every other song can be played on the first table, in its own key" {
  glasses = glasses_of(ready_made(0))
  expect short_songs
      .filter(song => Lines(ready_made(0), song).plan().trouble(glasses) is not none)
      .map(song => song.title)
    == []
}

test "every other song can be played on every table of nine, in some key" {
  set_time_limit(120s)
  for setting in 0..settings {
    for song in short_songs {
      expect plan.nearest_shift(glasses_of(ready_made(setting)), song, 0) is not none
    }
  }
}

test "the jug fills no more than half of any table" {
  for setting in 0..settings {
    expect glasses_of(ready_made(setting)).sum(glass => glass.capacity) >= 2 * water.total_drops
  }
}

test "a glass counts as reaching just the notes that it can be brought in tune with" {
  for piece in Piece.all {
    glass = piece.glass()
    pitches = List.filled_by(glass.capacity + 1, drops => glass.pitch_with(drops))
    for note in 60..96 {
      expect glass.reaches(note) == pitches.any(cents => pitch.is_in_tune(cents, note))
    }
  }
}

test "each setting lays a different table, and no table has two glasses alike" {
  tables = List.filled_by(settings, setting => glasses_of(ready_made(setting)))
  expect Set.of(tables).size == 512
  expect tables.all(glasses => Set.of(glasses).size == 9)
}
