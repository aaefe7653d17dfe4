import test_tabs { css, open_tab, wait }
import ./helpers {
  QuietSpeaker, drops, hold_key, in_jug, laid, lines, pour_to_lines, remedies, warning, write,
}
import ./rules/cupboard { Piece }
import ./rules/pitch
import ./sound/speaker { Speaker }

with test_tabs, Speaker = QuietSpeaker {}

test "Silent Night is laid a semitone down, and the pouring is left to her" {
  tab = open_tab("/")
  tab.type("Tune", "Silent Night")
  tab.click("Lay the table for this tune, 1 semitone down")
  wait(2s)
  expect tab.count(css(".trouble")) == 0 and tab.is_visible("1 semitone down")
  expect lines(tab) == "B4 C♯5 E♭5 E5 F♯5 G♯5 B♭5 B5 C♯6 E♭6 E6"
  expect laid(tab).join(", ")
    == "Copper balloon 0, Amber goblet 52, Honey tulip 50, Topaz snifter 0, Forest goblet 0, "
      + "Teal coupe 35, Sky bell 0, Cobalt flute 37, Violet martini 30, Plum sherry 0, "
      + "Rose cordial 22"
  expect in_jug(tab) == 524
  pour_to_lines(tab)
  expect drops(tab) == "104 36 44 32 44 39 39 31 27 26 20"
  expect tab.count(css(".task.tuned")) == 11 and in_jug(tab) == 308
}

test "twelve notes get twelve glasses, and Q, W and E play the last three" {
  tab = open_tab("/")
  write(tab, "C C# D D# E F F# G G# A A# B")
  tab.click("Lay the table for this tune")
  expect tab.is_visible("Key as written") and tab.count(css(".trouble")) == 0
  pour_to_lines(tab)
  expect tab.count(css(".fill-line.tuned")) == 12 and in_jug(tab) == 203
  for (key, piece, note) in [
    ("q", Piece.aqua_tulip, 81),
    ("w", :sky_bell, 82),
    ("e", :cobalt_flute, 83),
  ] {
    hold_key(tab, key, 100ms)
    last = Speaker.sing.calls[Speaker.sing.calls.size - 1].args
    expect last.piece == piece
    expect pitch.hertz(note * 100 - 6) <= last.hertz <= pitch.hertz(note * 100 + 6)
  }
}

test "a tune that's a drop short can be moved or have its table laid, and the next is warned of" {
  tab = open_tab("/")
  write(tab, "F4 A4 B4 D G")
  expect warning(tab) == "This key takes 751 drops, and there are only 750."
  expect remedies(tab) == ["Move it 1 semitone up", "Lay the table for this tune"]
  tab.click("Lay the table for this tune")
  expect tab.is_visible("Key as written") and in_jug(tab) == 595
  expect lines(tab) == "F4 A4 B4 D5 G5"
  hold_key(tab, "6", 1s)
  expect Speaker.sing.calls.is_empty()
  pour_to_lines(tab)
  expect laid(tab).join(", ")
    == "Brandy snifter 243, Ruby balloon 41, Copper balloon 104, Honey tulip 91, Jade claret 30"

  tab.type("Tune", "Twinkle, Twinkle, Little Star")
  expect warning(tab)
    == "This tune has 6 different notes, and there are only 5 glasses. "
      + "No other key suits these glasses either."
  expect remedies(tab) == ["Lay the table for this tune"]
}

test "the offer says how far it moves the tune from the key that it's in now" {
  tab = open_tab("/")
  write(tab, "D6")
  for _ in 0..5 { tab.click("A semitone higher") }
  tab.click("Lay the table for this tune, 3 semitones down")
  expect tab.is_visible("2 semitones up") and laid(tab) == ["Rose cordial 22"]
}

test "laying the table lifts her finger, even if it lays the glasses that were there" {
  tab = open_tab("/")
  write(tab, "E6")
  for _ in 0..2 {
    tab.click("A semitone higher")
    tab.key_down("1")
    tab.click("Lay the table for this tune, 1 semitone down")
    expect laid(tab) == ["Rose cordial 22"] and tab.count(css(".finger")) == 0
    tab.key_up("1")
  }
}

test "if no table would do, there's no offer, and the warning says so" {
  (notes, beginning, end) = each(
    ("C2 C7", "No glass here can reach C2 or C7.", "No table fits the whole tune."),
    (
      "C C# D D# E F F# G G# A A# B C6",
      "This tune has 13 different notes, and there are only 9 glasses.",
      "No table fits the whole tune, since the table holds only twelve glasses.",
    ),
  )
  tab = open_tab("/")
  write(tab, notes)
  expect warning(tab).starts_with(beginning) and warning(tab).ends_with(end)
  expect remedies(tab).is_empty()
}
