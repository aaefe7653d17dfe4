import test_tabs { css, open_tab, wait }
import ./helpers {
  QuietSpeaker, drops, drops_in, hold_button, in_jug, laid, lines, on_glass, pour_to_lines,
  store_tune, toggle, warning, write,
}
import ./sound/speaker { Speaker }

with test_tabs, Speaker = QuietSpeaker {}

const first_lines = "- C5 D5 E5 G5 F5 A5 - -"

test "her glasses stay in tune as a spare one comes out and another is put away" {
  tab = open_tab("/")
  pour_to_lines(tab)
  toggle(tab, [:forest_goblet])
  expect lines(tab) == "{first_lines} -" and laid(tab)[9] == "Forest goblet 0"
  expect tab.count(css(".task.tuned")) == 6 and in_jug(tab) == 130
  toggle(tab, [:ruby_balloon])
  expect lines(tab) == "C5 D5 E5 G5 F5 A5 - - -" and drops(tab) == "89 91 82 30 128 88 30 22 0"
  expect tab.count(css(".task.tuned")) == 6 and in_jug(tab) == 190
  expect tab.is_disabled("Pour for me")
}

test "a spare glass takes the note of one that's put away, and the beads and the jug follow" {
  tab = open_tab("/")
  pour_to_lines(tab)
  toggle(tab, [:forest_goblet, :teal_coupe])
  expect lines(tab) == "- C5 D5 E5 G5 A5 - - F5" and in_jug(tab) == 258
  expect tab.texts(css(".bead"))[7..11] == ["9 F5", "9 F5", "4 E5", "4 E5"]
  expect tab.texts(on_glass(4, ".task")) == ["in tune"]
  pour_to_lines(tab)
  expect drops(tab) == "60 89 91 82 30 88 30 22 92" and in_jug(tab) == 166
}

test "the spare that takes the least water gets the note, and keeps it when the old glass is back" {
  tab = open_tab("/")
  toggle(tab, [:forest_goblet, :lime_claret, :copper_balloon])
  expect lines(tab) == "{first_lines} - - -"
  toggle(tab, [:teal_coupe])
  expect lines(tab) == "- C5 D5 E5 G5 A5 - - - F5 -"
  toggle(tab, [:teal_coupe])
  expect lines(tab) == "- C5 D5 E5 G5 A5 - - - F5 - -" and in_jug(tab) == 412
  pour_to_lines(tab)
  expect laid(tab)[1] == "Amber goblet 89" and laid(tab)[9] == "Lime claret 28"
}

test "a glass that comes out takes a note that had none, and the warning names the rest" {
  tab = open_tab("/")
  write(tab, "E F G E6 E6 E6 D6 Eb6 Eb6")
  expect warning(tab).contains("Every glass that reaches D6 or E♭6 is needed")
  toggle(tab, [:forest_goblet])
  expect lines(tab) == "- - - E5 G5 F5 - - E6 -"
  toggle(tab, [:plum_sherry])
  expect lines(tab) == "- - - E5 G5 F5 - - E6 - E♭6"
  expect warning(tab).contains("Every glass that reaches D6 is needed")
  pour_to_lines(tab)
  expect drops(tab) == "60 52 50 82 30 128 37 30 20 0 26"
}

test "of two spares that take the same water, the earlier in the cupboard gets the note" {
  tab = open_tab("/")
  write(tab, "C6")
  expect tab.texts(on_glass(8, ":is(.fill-line, .task)")) == ["C6", "add 30"]
  toggle(tab, [:plum_sherry])
  tab.click("Move the Plum sherry left")
  toggle(tab, [:violet_martini])
  expect lines(tab) == "- - - - - - - - C6"
  pour_to_lines(tab)
  expect laid(tab)[7..] == ["Plum sherry 0", "Rose cordial 84"]
}

test "lining up goes by her lines, and a change of key draws them afresh" {
  tab = open_tab("/")
  toggle(tab, [:forest_goblet])
  tab.click("Line them up")
  expect laid(tab).join(", ")
    == "Amber goblet 52, Honey tulip 50, Olive bell 42, Teal coupe 35, Jade claret 45, "
      + "Cobalt flute 37, Ruby balloon 60, Violet martini 30, Rose cordial 22, Forest goblet 0"
  expect lines(tab) == "C5 D5 E5 F5 G5 A5 - - - -"
  tab.click("A semitone higher")
  expect tab.texts(on_glass(10, ":is(.fill-line, .task)")) == ["F♯5", "add 44"]
  tab.click("A semitone lower")
  expect lines(tab) == "C5 D5 F5 - G5 A5 - - - E5"
  pour_to_lines(tab)
  expect laid(tab)[2] == "Olive bell 39" and laid(tab)[9] == "Forest goblet 128"
}

test "Listen goes by her lines, and saving the same tune again draws them afresh" {
  tab = open_tab("/")
  write(tab, "F")
  toggle(tab, [:lime_claret])
  tab.click("Listen")
  wait(400ms)
  expect Speaker.sing.calls.last()?.args.piece == :olive_bell
  write(tab, "F")
  expect lines(tab) == "- - - - - - - - - F5"
}

test "another tune, other glasses and a table that's laid each get fresh lines" {
  tab = open_tab("/")
  toggle(tab, [:forest_goblet])
  for title in ["Ode to Joy", "Twinkle, Twinkle, Little Star"] { tab.type("Tune", title) }
  expect lines(tab) == "- C5 D5 F5 G5 - A5 - - E5"
  toggle(tab, [:amber_goblet, :honey_tulip])
  tab.click("Lay the table for this tune")
  expect lines(tab) == "C5 D5 E5 F5 G5 A5"
  write(tab, "G4")
  toggle(tab, [:ruby_balloon])
  tab.click("Other glasses")
  expect lines(tab) == "G4 - - - - - - - -"
}

test "if no spare reaches a note, as few lines move as will keep the tune whole" {
  tab = open_tab("/")
  toggle(tab, [:honey_tulip])
  expect lines(tab) == "- C5 D5 E5 F5 G5 A5 -" and tab.count(css(".trouble")) == 0

  // Drawing these afresh would also move C5, to the Copper balloon.
  tab.reload()
  toggle(tab, [:lime_claret, :copper_balloon, :jade_claret])
  expect lines(tab) == "- C5 D5 E5 G5 A5 - - F5 -" and tab.count(css(".trouble")) == 0
}

test "a line moves to a glass that comes out if the water then goes round" {
  tab = open_tab("/")
  write(tab, "F4 A4 B4 D G")
  toggle(tab, [:plum_sherry])
  expect warning(tab) == "This key takes 751 drops, and there are only 750."
  toggle(tab, [:lime_claret])
  expect lines(tab) == "F4 A4 B4 - G5 - - - - - D5" and tab.count(css(".trouble")) == 0
}

test "another tab's tune leaves her lines alone, unless it's the one that she's on" {
  (tab, other) = (open_tab("/"), open_tab("/"))
  toggle(tab, [:forest_goblet])
  write(other, "F")
  expect lines(tab) == "{first_lines} -"
  tab.type("Tune", "My tune")
  toggle(tab, [:lime_claret])
  expect tab.texts(css(".bead")) == ["4 F5"]
  write(other, "C")
  expect tab.texts(css(".bead")) == ["2 C5"]
  write(other, "F")
  expect tab.texts(css(".bead")) == ["11 F5"]
}

test "if another tab rewrites her tune during a pour, her old lines go at once" {
  tab = open_tab("/")
  write(tab, "F")
  toggle(tab, [:lime_claret])
  hold_button(tab, "Take water from glass 4", 3s)
  tab.click("Pour for me")
  always(
    () => tab.texts(css(".bead")).first() is some("4 F5" | "2 C5"),
    () => {
      store_tune(tab, "C G6")
      wait(2s)
    },
  )

  expect lines(tab) == "- C5 - - - - - - - -" and drops_in(tab, 2) == 89
  expect warning(tab) == "No glass here can reach G6."
}
