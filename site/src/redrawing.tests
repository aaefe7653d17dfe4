import random
import test_tabs { BrowserTab, css, open_tab, wait }
import ./helpers {
  QuietSpeaker, hold_key, laid, lines, pour_to_lines, remedies, toggle, warning, write,
}
import ./rules/cupboard { Piece }
import ./rules/pitch { Note }
import ./rules/tabletop { toggled }
import ./sound/speaker { Speaker }

with test_tabs, Speaker = QuietSpeaker {}

const redraw = "Redraw the lines"

test "a glass that isn't needed isn't called so, and redrawing gives its note a glass" {
  tab = open_tab("/")
  write(tab, "G A G6")
  toggle(tab, [:teal_coupe])
  expect not tab.is_visible(redraw)
  toggle(tab, [:jade_claret])
  expect lines(tab) == "- - - - A5 - -" and tab.texts(css(".task"))[4] == "add {88 - 37}"
  expect warning(tab) == "No glass here can reach G6. G5 has no glass."
  (before, buttons) = (laid(tab), remedies(tab))
  tab.click(redraw)
  expect lines(tab) == "- - - - G5 A5 -" and laid(tab) == before
  expect tab.texts(css(".task"))[4..6] == ["add {125 - 37}", "add {118 - 30}"]
  expect warning(tab) == "No glass here can reach G6."
  expect buttons.size == 3 and buttons == remedies(tab) + [redraw]
}

test "redrawing is offered when it makes the water go round" {
  tab = open_tab("/")
  write(tab, "F4 A4 B4 D E G6")
  expect warning(tab).contains("take 860 drops") and not tab.is_visible(redraw)
  expect warning(tab).ends_with("No table fits the whole tune.")
  toggle(tab, [:brandy_snifter, :copper_balloon, :lime_claret])
  expect lines(tab).ends_with("- - -") and warning(tab).contains("take 860 drops")
  tab.click(redraw)
  expect lines(tab) == "A4 - D5 - - - - - - F4 B4 E5"
  pour_to_lines(tab)
  expect [9, 0, 10, 2, 11].map(place => laid(tab)[place]).join(", ")
    == "Brandy snifter 243, Ruby balloon 41, Copper balloon 104, Honey tulip 91, Lime claret 77"
  expect tab.count(css(".task.tuned")) == 5
}

fn after_a_visit_from_the_sherry(notes: Str) -> BrowserTab {
  tab = open_tab("/")
  write(tab, notes)
  toggle(tab, [:plum_sherry, :plum_sherry])
  pour_to_lines(tab)
  expect lines(tab) == "- - - - - - - - E6" and laid(tab)[8] == "Rose cordial 20"
  tab
}

test "every repeat of a skipped note counts" {
  tab = after_a_visit_from_the_sherry("D6 D6 D6 D6 E6")
  tab.click(redraw)
  pour_to_lines(tab)
  expect lines(tab) == "- - - - - - - - D6" and laid(tab)[8] == "Rose cordial 60"
}

test "redrawing isn't offered if it would only skip another note instead" {
  tab = after_a_visit_from_the_sherry("D6 E6")
  expect not tab.is_visible(redraw)
  expect warning(tab).starts_with("Every glass that reaches D6 is needed for another note.")
}

test "a glass that comes out spare may get a note by redrawing" {
  tab = open_tab("/")
  write(tab, "Eb6 E6 C2")
  toggle(tab, [:plum_sherry])
  expect lines(tab) == "- - - - - - - - E♭6 -" and not warning(tab).contains("needed")
  tab.click(redraw)
  pour_to_lines(tab)
  expect lines(tab) == "- - - - - - - - E6 E♭6"
  expect laid(tab)[8..] == ["Rose cordial 20", "Plum sherry 26"]
}

test "several notes that have no glass are all named" {
  tab = open_tab("/")
  write(tab, "G A Eb6 E6 C2")
  toggle(tab, [:teal_coupe, :jade_claret, :plum_sherry])
  expect warning(tab).starts_with("No glass here can reach C2. G5 and E6 have no glass. No other")
}

test "with fewer glasses than notes, redrawing changes the beads and not the warning's words" {
  tab = open_tab("/")
  write(tab, "G A G6")
  toggle(tab, [
    :teal_coupe, :jade_claret, :ruby_balloon, :amber_goblet, :honey_tulip, :olive_bell,
    :rose_cordial,
  ])
  tab.click("Cupboard")
  expect tab.is_visible("2 glasses are out. Press a glass to bring it out or put it away.")
  tab.click("Close")
  words = "This tune has 3 different notes, and there are only 2 glasses. "
    + "No other key suits these glasses either."
  lay = "Lay the table for this tune, 3 semitones down"
  expect tab.texts(css(".bead")) == ["× G5", "1 A5", "× G6"]
  expect warning(tab) == words and remedies(tab) == [lay, redraw]
  tab.click(redraw)
  expect tab.texts(css(".bead")) == ["1 G5", "2 A5", "× G6"]
  expect warning(tab) == words and remedies(tab) == [lay]
  toggle(tab, [:cobalt_flute])
  expect tab.texts(css(".keys")) == ["Or hold 1 to circle, and press 0 to dip."]
}

test "redrawing stops Listen and any pour, starts the tune over, and keeps the table and the key" {
  tab = open_tab("/")
  tab.set_frame_rate(10)
  write(tab, "Eb6 Db6 Db6 Db6 Eb6-------")
  tab.click("A semitone higher")
  toggle(tab, [:plum_sherry, :plum_sherry])
  tab.click("Line them up")
  pour_to_lines(tab)
  hold_key(tab, "1", 900ms)
  tab.click("Listen")
  tab.key_down("9")
  tab.focus("Pour into glass 2")
  tab.key_down("enter")
  wait(400ms)
  expect tab.count(css(".played")) > 0 and tab.is_visible("Stop")
  before = laid(tab)

  // This leaves the focus where it is, as a second finger would.
  tab.fire_event(redraw, "click")
  wait(1s)
  expect lines(tab) == "D6 - - - - - - - -" and laid(tab) == before
  expect tab.count(css(".played")) == 0 and tab.is_visible("Listen")
  expect tab.is_visible("1 semitone up") and tab.count(css("#glass-9 .finger")) == 1
}

// Tries every way of giving these notes a glass or none.
fn fewest_skips(pieces: [Piece], notes: [Note]) -> Int {
  note = notes.first() else return 0
  rest = notes.filter(other => other != note)
  var fewest = notes.size - rest.size + fewest_skips(pieces, rest)
  for piece in pieces.filter(it => it.glass().reaches(note)) {
    fewest = min(fewest, fewest_skips(pieces.filter(other => other != piece), rest))
  }

  fewest
}

// How many beads are skipped, and whether the water falls short.
fn faults(tab: BrowserTab) -> (Int, Bool) {
  (tab.count(css(".bead.left-out")), warning(tab).contains("drops, and there are only 750"))
}

// Opening a tab is slow, so this draws one long session. The low notes run short of water, and the
// high ones of glasses.
test "whatever she does at the cupboard, redrawing is offered just when it would help" {
  set_time_limit(480s)
  tab = open_tab("/")
  var chance = random.new(1), pieces = cupboard.ready_made(0), gains = Set<(Bool, Bool)>()
  for _ in 0..40 {
    (lowest, shelf) = [(65, 0), (77, 8)][chance.below(2)]
    notes: List<Note> = List.filled_by(8, _ => lowest + chance.below(12)) + [91]
    write(tab, notes.map(note => pitch.name(note)).join(" "))
    visited = List.filled_by(4, _ => Piece.all[shelf + chance.below(10)])
    toggle(tab, visited)
    for piece in visited { pieces = toggled(pieces, piece) else continue }

    (hers, is_offered, said) = (faults(tab), tab.is_visible(redraw), warning(tab))
    fewest = fewest_skips(pieces, notes)
    expect is_offered or hers.0 == fewest
    expect not (is_offered and said.contains("needed"))
    if is_offered {
      tab.click(redraw)
    } else {
      for key in ["A semitone higher", "A semitone lower"] { tab.click(key) }
    }

    fresh = faults(tab)
    expect fresh.0 == fewest and is_offered == (fresh < hers) and not tab.is_visible(redraw)
    gains.add((fresh.0 < hers.0, hers.1 and not fresh.1))
  }

  // It has met lines that were as good as any, that skipped too much, and that took too much water.
  expect [(false, false), (true, false), (false, true)].all(gain => gains.has(gain))
}
