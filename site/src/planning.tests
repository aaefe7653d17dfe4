import test_tabs { css, open_tab, wait }
import ./helpers {
  QuietSpeaker, drops_in, in_glasses, lines, names, number_in, on_glass, pour_to_lines, tally,
  warning, write,
}
import ./rules/cupboard { Piece }
import ./sound/speaker { Speaker }

with test_tabs, Speaker = QuietSpeaker {}

test "each note of the first tune is shown with its glass, which has a line for it" {
  tab = open_tab("/")
  expect tab.texts(css(".bead")).join(", ")
    == "2 C5, 2 C5, 5 G5, 5 G5, 7 A5, 7 A5, 5 G5, 6 F5, 6 F5, 4 E5, 4 E5, 3 D5, 3 D5, 2 C5"
  expect lines(tab) == "- C5 D5 E5 G5 F5 A5 - -"
  expect tab.texts(css(".task")).join(", ")
    == "spare, add 37, add 41, add 40, take out 15, add 93, add 51, spare, spare"
  expect tab.count(css(".trouble")) == 0
}

test "a line is above the water if more is needed, and below it if there's too much" {
  tab = open_tab("/")
  for number in 2..=7 {
    line = number_in(tab, on_glass(number, ".fill-line ellipse"), "cy")
    surface = number_in(tab, on_glass(number, ".surface"), "cy")
    expect (line > surface) == (number == 5)
  }
}

test "a card says what its glass sounds now" {
  tab = open_tab("/")
  expect tab.texts(css(".sounding"))[..6]
    == ["A4 −30¢", "C♯5 −26¢", "E♭5 −11¢", "F5 −5¢", "G5 −26¢", "G♯5 +8¢"]
}

test "another key or another tune is planned afresh" {
  tab = open_tab("/")
  tab.click("A semitone higher")
  expect tab.is_visible("1 semitone up") and tab.texts(css(".bead"))[0] == "2 C♯5"
  tab.type("Tune", "Au clair de la lune")
  expect tab.is_visible("Key as written")
  expect lines(tab) == "- - - F5 G5 - A5 - -"
}

test "a song keeps its words in another key, and her own tune begins as written, with none" {
  tab = open_tab("/")
  tab.click("A semitone higher")
  expect tab.texts(css(".bead small"))[0] == "C♯5" and tab.count(css(".bead")) == 14
  expect tab.texts(css(".syllable")).join(" ")
    == "Twin- kle, twin- kle, lit- tle star, how I won- der what you are."
  write(tab, "E D C")
  expect tab.is_visible("Key as written") and tab.texts(css(".bead")) == ["4 E5", "3 D5", "2 C5"]
  expect tab.texts(css(".syllable")).join("") == ""
}

test "a key that's out of reach is explained, and one that fits is offered" {
  tab = open_tab("/")
  tab.type("Tune", "Au clair de la lune")
  for _ in 0..8 { tab.click("A semitone higher") }
  expect warning(tab) == "No glass here can reach F6."
  expect tab.texts(css(".left-out")) == ["× F6", "× F6"]

  // B5, C♯6 and E♭6 just fit the top three glasses.
  tab.click("Move it 2 semitones down")
  expect tab.count(css(".trouble")) == 0
  expect lines(tab) == "- - - - - - B5 C♯6 E♭6"
}

test "a key that has several things wrong with it is warned of them all" {
  (title, semitones, words) = each(
    (
      "Happy Birthday",
      2,
      "Every glass that reaches G♯5 is needed for another note. "
        + "The notes that have a glass take 976 drops, and there are only 750.",
    ),
    (
      "Greensleeves",
      8,
      "No glass here can reach C♯4. Every glass that reaches E4 or G♯4 is needed for another note. "
        + "The notes that have a glass take 876 drops, and there are only 750.",
    ),
  )
  tab = open_tab("/")
  tab.type("Tune", title)
  for _ in 0..semitones { tab.click("A semitone lower") }
  expect warning(tab) == words
}

test "other glasses share the same water and get new lines, and stop a pour that's under way" {
  tab = open_tab("/")
  for _ in 0..3 {
    before = names(tab)
    tab.click("Pour for me")
    wait(1s)
    tab.click("Other glasses")
    at_first = tally(tab)
    expect tab.count(css(".tipped-jug")) == 0
    wait(2s)
    expect tally(tab) == at_first
    pour_to_lines(tab)
    expect names(tab) != before
    expect tab.texts(css(".fill-line.tuned")).sorted() == ["A5", "C5", "D5", "E5", "F5", "G5"]
    poured = in_glasses(tab)
    expect tally(tab) == "{750 - poured} in the jug {poured} in the glasses 750 drops in all"
    tab.click("Other glasses")
  }
}

test "other glasses begin a quarter full, wherever the water was" {
  tab = open_tab("/")
  for _ in 0..3 {
    pour_to_lines(tab)
    tab.click("Other glasses")
    for number in 1..=9 {
      label = names(tab)[number - 1]
      piece = Piece.all.first_where(it => it.label == label) else panic("there's no such glass")
      expect drops_in(tab, number) == piece.capacity / 4
    }
  }
}

test "a reload starts the table, the water, the tune and its key over" {
  tab = open_tab("/")
  at_first = tab.screen()
  tab.click("Other glasses")
  tab.type("Tune", "Ode to Joy")
  tab.click("A semitone higher")
  pour_to_lines(tab)
  expect tab.screen() != at_first
  tab.reload()
  expect tab.screen() == at_first
}

test "a bead is as high and as long as its note" {
  tab = open_tab("/")

  // The first is a C of one beat, the fifth is the highest note, and the last is a C of two beats.
  for (bead, width, height) in [(1, 64, 0), (5, 64, 1), (14, 128, 0)] {
    style = tab.attribute(css(".melody li:nth-child({bead})"), "style") else ""
    expect style.contains("--width: {width};") and style.contains("--height: {height};")
  }
}
