import random
import test_tabs { css, open_tab, role }
import ./helpers { QuietSpeaker, lines, pour_to_lines, store_tune, toggle, warning, write }
import ./rules/pitch
import ./sound/speaker { Speaker }
import ./state/writing { Manuscript }

with test_tabs, Speaker = QuietSpeaker {}

test "a tune of the player's own is planned, and is still there after a reload" {
  tab = open_tab("/")
  write(tab, "g4 C E6- C")
  expect tab.texts(css(".bead")) == ["1 G4", "2 C5", "9 E6", "2 C5"]
  expect tab.value("Tune") == "9"
  pour_to_lines(tab)
  expect tab.texts(css(".fill-line.tuned")) == ["G4", "C5", "E6"]
  tab.reload()
  tab.type("Tune", "My tune")
  expect tab.count(css(".bead")) == 4
  tab.click("Write a tune")
  expect tab.value("Notes") == "g4 C E6- C"
}

// This is written out, and not made by `store_tune`, since it's what players' browsers hold.
test "a tune and a draft that were stored before still open" {
  (text, title) =
    each((`{"title":"Mary","notes":"E D C"}`, "Mary"), (`{"notes": "E D C"}`, "My tune"))
  tab = open_tab("/")
  tab.store(:local, "own-tune", text)
  tab.store(:local, "draft", `{"title":"Scale","notes":"C D H"}`)
  tab.reload()
  tab.type("Tune", title)
  expect tab.texts(css(".bead")) == ["4 E5", "3 D5", "2 C5"]
  tab.click("Write a tune")
  expect tab.value("Title") == "Scale" and tab.value("Notes") == "C D H"
}

test "a title that's only spaces, of any kind, counts as none" {
  tab = open_tab("/")
  store_tune(tab, "C", title: " \u{a0}\u{3000}")
  expect tab.texts(css("option")).last() == "My tune"
}

test "a misprint is named, typing plays nothing, and closing keeps the draft" {
  tab = open_tab("/")
  tab.click("Write a tune")
  expect tab.is_disabled("Draw the lines")
  tab.type("Notes", "C5 D5 C5")
  expect tab.texts(css(".verdict")) == ["That’s 3 notes, for 2 glasses."]
  tab.type("Notes", "C5 H")
  tab.key_down("5")
  expect tab.count(css(".finger")) == 0
  tab.key_up("5")
  tab.type("Notes", "C5 H5")
  expect tab.texts(css(".verdict")) == ["“H5” isn’t a note."] and tab.is_disabled("Draw the lines")
  tab.press("escape")
  expect tab.count(role(:dialog)) == 0 and tab.count(css(".bead")) == 14
  tab.click("Write a tune")
  expect tab.value("Notes") == "C5 H5"
}

test "the dialog counts the notes, and draws lines for 1 to 200 of them" {
  tab = open_tab("/")
  tab.click("Write a tune")
  expect tab.texts(css(".verdict")) == ["Type some notes. Each different one needs a glass."]
  expect tab.is_disabled("Draw the lines")
  for (notes, verdict, can_draw) in [
    ("C ".repeat(1), "That’s 1 note, for 1 glass.", true),
    ("C ".repeat(200), "That’s 200 notes, for 1 glass.", true),
    ("C ".repeat(201), "A tune can have up to 200 notes.", false),
    ("abcdefghijklmnopqrstuvwxyz", "“abcdefghijklmnopqrst” isn’t a note.", false),
  ] {
    tab.type("Notes", notes.trim())
    expect tab.texts(css(".verdict")) == [verdict] and tab.is_enabled("Draw the lines") == can_draw
  }
}

test "the page says why a tune doesn't fit" {
  (notes, reason) = each(
    ("F4 G4 G4", "Every glass that reaches F4 is needed for another note."),
    (
      "C2 D2 C7",
      "No glass here can reach C2, D2 or C7. No other key suits these glasses either. "
        + "No table fits the whole tune.",
    ),
    (
      "C D E C2 D2 E2 F2 G2 A2 B2",
      "This tune has 10 different notes, and there are only 9 glasses. No other key suits these glasses either. "
        + "No table fits the whole tune.",
    ),
    (
      "C C# D D# E F F# G G# A",
      "This tune has 10 different notes, and there are only 9 glasses. "
        + "The notes that have a glass take 881 drops, and there are only 750. "
        + "No other key suits these glasses either.",
    ),
  )
  tab = open_tab("/")
  write(tab, notes)
  expect warning(tab) == reason
}

test "a tune can be played even if it can't be saved" {
  tab = open_tab("/")
  tab.set_storage_full(true)
  write(tab, "C D")
  expect tab.texts(css(".bead")) == ["2 C5", "3 D5"]
}

test "the page falls back to its first tune if the saved one is spoiled" {
  tab = open_tab("/")
  write(tab, "C D")
  store_tune(tab, "nonsense")
  expect tab.count(css(".bead")) == 14 and tab.value("Tune") == "0"
}

test "saved text that isn't JSON is ignored" {
  tab = open_tab("/")
  write(tab, "C D")
  tab.store(:local, "own-tune", "[[[")
  expect tab.count(css(".bead")) == 2
  tab.reload()
  expect tab.count(css(".bead")) == 14 and tab.count(css("option")) == 9
}

test "the highest and lowest notes that can be written go two octaves further" {
  (notes, button, bead) = each(
    ("A7", "A semitone higher", "× A9"),
    ("B#7", "A semitone higher", "× C10"),
    ("Cb2", "A semitone lower", "× B-1"),
  )
  tab = open_tab("/")
  write(tab, notes)
  for _ in 0..24 { tab.click(button) }
  expect tab.texts(css(".bead")) == [bead] and tab.is_disabled(button)
}

test "the longest tune, with every note that can be written, fills all nine glasses" {
  // The first 54 notes, from C2 to F6, are played three times, so the lowest in reach are served.
  notes = List.filled_by(198, i => pitch.name(36 + i % 72)).join(" ")
  tab = open_tab("/")
  store_tune(tab, "{notes} Cb2 B#7")
  tab.type("Tune", "My tune")
  expect tab.count(css(".bead")) == 200 and tab.count(css(".bead.left-out")) == 200 - 9 * 3
  expect lines(tab) == "E4 A4 B4 C♯5 E♭5 F5 F♯5 A5 C6"
}

test "a tab that was opened earlier doesn't put an old tune back over a newer one" {
  tab = open_tab("/")
  write(tab, "C D E")
  earlier = open_tab("/")
  write(tab, "C D E F G A")
  earlier.click("Write a tune")
  earlier.type("Title", "Scale")
  earlier.click("Draw the lines")
  tab.reload()
  tab.type("Tune", "Scale")
  expect tab.count(css(".bead")) == 6
}

test "a half-written tune is still there after a reload" {
  tab = open_tab("/")
  tab.click("Write a tune")
  tab.type("Notes", "C D E H")
  tab.reload()
  tab.click("Write a tune")
  expect tab.value("Notes") == "C D E H"
}

const go_back = "Back to saved tune"

test "after a stray key, she can get back the text of her saved tune" {
  tab = open_tab("/")
  tab.click("Write a tune")
  tab.type("Title", "Mary")
  tab.type("Notes", "E D C D | E E E-")
  expect not tab.is_visible(go_back)
  tab.click("Draw the lines")
  tab.click("Write a tune")
  expect not tab.is_visible(go_back)
  tab.type("Notes", "g")
  tab.type("Title", "x")
  tab.click("Close")
  tab.reload()
  tab.click("Write a tune")
  expect tab.value("Title") == "x" and tab.value("Notes") == "g"
  tab.click(go_back)
  expect tab.value("Title") == "Mary" and tab.value("Notes") == "E D C D | E E E-"
  expect not tab.is_visible(go_back) and tab.is_focused("Notes")
  tab.click("Close")
  expect tab.value("Tune") == "0"
  tab.reload()
  tab.click("Write a tune")
  expect tab.value("Title") == "Mary" and tab.value("Notes") == "E D C D | E E E-"
}

test "going back to the saved text changes nothing on the table, even if storage is full" {
  set_time_limit(120s)
  tab = open_tab("/")
  write(tab, "F")
  tab.click("A semitone lower")
  toggle(tab, [:forest_goblet])
  pour_to_lines(tab)
  before = tab.screen()
  tab.click("Write a tune")
  for is_full in [false, true] {
    tab.set_storage_full(is_full)
    for draft in ["", "F ", "nonsense"] {
      tab.type("Notes", draft)
      tab.click(go_back)
      expect tab.value("Notes") == "F"
    }
  }

  tab.click("Close")
  expect tab.screen().starts_with(before)
}

type Deed = retitle | rewrite | save | revert | reload

// Opening a tab is slow, so this draws one long session and not many short ones.
test "whatever is done in two tabs, both have what was typed last and what was saved last" {
  set_time_limit(480s)
  tabs = [open_tab("/"), open_tab("/")]
  write(tabs[0], "C5")
  var typed = Manuscript { notes: "C5" }, saved = typed, chance = random.new(1)
  for turn in 0..50 {
    tab = tabs[chance.below(2)]
    tab.click("Write a tune")
    match Deed.all[chance.below(Deed.all.size)] {
      :retitle => {
        typed.title = "No. {turn}"
        tab.type("Title", typed.title)
      }
      :rewrite => {
        typed.notes = pitch.name(60 + turn)
        tab.type("Notes", typed.notes)
      }
      :save => {
        saved = typed
        tab.click("Draw the lines")
      }
      :revert => {
        if typed != saved { tab.click(go_back) }
        typed = saved
      }
      :reload => tab.reload()
    }

    tab.press("escape")
    for either in tabs {
      either.type("Tune", if saved.title == "" { "My tune" } else { saved.title })
      expect either.texts(css(".bead small")) == [saved.notes]
      either.click("Write a tune")
      expect either.value("Title") == typed.title and either.value("Notes") == typed.notes
      expect either.is_visible(go_back) == (typed != saved)
      either.press("escape")
    }
  }
}
