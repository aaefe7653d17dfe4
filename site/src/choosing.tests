import test_tabs { css, open_tab, wait }
import ./helpers {
  QuietSpeaker, glow, hold_key, in_jug, laid, on_glass, on_shelf, play_four_notes, pour_to_lines,
  tally, toggle, warning, write,
}
import ./rules/cupboard
import ./sound/speaker { Speaker }

with test_tabs, Speaker = QuietSpeaker {}

test "the cupboard shows each glass's picture, name and range, and whether it's out" {
  tab = open_tab("/")
  tab.click("Cupboard")
  expect tab.count(css(".shelved .rim")) == 18
    and tab.count(css(".shelved[aria-pressed=true]")) == 9
  expect tab.texts(css(".shelved"))[1..3] == [
    "Brandy snifter from B♭4 down to F4 In the cupboard",
    "Amber goblet from C♯5 down to A4 Out, glass 2",
  ]
}

test "a glass gives its water to the jug as it goes, and another comes out empty and spare" {
  tab = open_tab("/")
  toggle(tab, [:ruby_balloon])
  expect in_jug(tab) == 437 and laid(tab).first() == "Amber goblet 52"
  toggle(tab, [:forest_goblet])
  expect in_jug(tab) == 437 and laid(tab)[8..] == ["Forest goblet 0"]
  expect tab.texts(on_glass(9, ":is(.fill-line, .task)")) == ["spare"]
  expect laid(tab)[2] == "Olive bell 42" and tab.texts(on_glass(3, ".fill-line")) == ["E5"]
  expect laid(tab)[4] == "Teal coupe 35" and tab.texts(on_glass(5, ".task")) == ["add 93"]
  pour_to_lines(tab)
  expect laid(tab)[2] == "Olive bell 82"
}

test "the cupboard can be worked by the keyboard" {
  tab = open_tab("/")
  tab.press_in("Cupboard", "enter")
  tab.press_in(on_shelf(:ruby_balloon), "space")
  for key in ["tab", "enter", "escape"] { tab.press(key) }
  expect laid(tab).first() == "Amber goblet 52" and laid(tab).last() == "Brandy snifter 0"
  expect tab.is_focused("Cupboard")
}

test "a thirteenth glass can't be brought out, and the page says why" {
  tab = open_tab("/")
  toggle(tab, [:sky_bell, :aqua_tulip, :lime_claret])
  tab.click("Cupboard")
  tab.press_in(on_shelf(:plum_sherry), "enter")
  expect tab.is_visible("The table holds only twelve glasses. Put one away to make room.")
  expect tab.count(css(".shelved[aria-disabled=true]")) == 6
  tab.click("Close")
  expect laid(tab)[9..] == ["Sky bell 0", "Aqua tulip 0", "Lime claret 0"]
}

test "the last glass can't be put away, and the warning counts just that one" {
  tab = open_tab("/")
  toggle(tab, cupboard.ready_made(0)[1..])
  tab.click("Cupboard")
  tab.press_in(on_shelf(:ruby_balloon), "enter")
  expect tab.is_visible("The table needs at least one glass, so the last can’t be put away.")
  tab.click("Close")
  expect laid(tab) == ["Ruby balloon 60"] and in_jug(tab) == 690
  expect warning(tab)
    == "This tune has 6 different notes, and there is only 1 glass. No other key suits this glass either."
  hold_key(tab, "1", 100ms)
  expect Speaker.sing.calls[0].args.pan == 0.0
}

test "the tune starts over, even if the glass that comes or goes is a spare one" {
  tab = open_tab("/")
  play_four_notes(tab)
  expect tab.count(css(".played")) == 4
  toggle(tab, [each(cupboard.Piece.rose_cordial, :plum_sherry)])
  expect tab.count(css(".played")) == 0
}

test "a glass that's put away as it sings falls silent, and its tone goes to no other" {
  tab = open_tab("/")
  tab.click("Listen")
  wait(400ms)
  expect glow(tab, 2) > 0.5
  toggle(tab, [:amber_goblet])
  count = Speaker.sing.calls.size
  expect tab.is_visible("Listen") and tab.count(css(".ringing, .finger")) == 0
  expect laid(tab)[1] == "Honey tulip 50" and in_jug(tab) == 429
  wait(3s)
  expect Speaker.sing.calls.size == count
  expect Speaker.hush.calls.map(call => call.args.piece) == [:amber_goblet]
}

test "a spare glass that comes out stops Listen and the pouring, and lifts a key's finger" {
  tab = open_tab("/")
  tab.click("Pour for me")
  tab.click("Listen")
  tab.key_down("9")
  wait(300ms)
  expect tab.count(css(".finger, .tipped-jug")) == 3
  toggle(tab, [:plum_sherry])
  before = tally(tab)
  tab.key_repeat("9")
  wait(2s)
  expect tab.is_visible("Listen") and tab.count(css(".finger, .tipped-jug")) == 0
  expect tally(tab) == before
}

test "the glass at the end can be put away as it's poured into, or in the middle of a toast" {
  tab = open_tab("/")
  write(tab, "D6")
  if each(true, false) {
    tab.click("Pour for me")
  } else {
    pour_to_lines(tab)
    hold_key(tab, "9", 1s)
  }

  expect tab.count(css("#glass-9 .tipped-jug, .toasting")) == 1
  toggle(tab, [:rose_cordial])
  clinks = Speaker.clink.calls.size
  wait(3s)
  expect in_jug(tab) == 399 and Speaker.clink.calls.size == clinks
}

test "Q, W and E play the places after 9, whose cards show them, but not as she writes a tune" {
  tab = open_tab("/")
  toggle(tab, [:sky_bell, :aqua_tulip, :lime_claret])
  expect tab.texts(css(".keys")) == ["Or hold 1 to 9 Q W E to circle, and press 0 to dip."]
  for (number, key) in [(10, "q"), (11, "w"), (12, "e")] {
    expect tab.texts(on_glass(number, "kbd")) == [key.upper_ascii()]
    tab.key_down(key)
    expect tab.count(css(".finger")) == 1 and tab.count(on_glass(number, ".finger")) == 1
    tab.key_up(key)
  }

  tab.click("Write a tune")
  tab.key_down("e")
  expect tab.count(css(".finger")) == 0 and tab.value("Notes") == "e"
}

test "keys go by place, and one whose place is empty plays nothing" {
  tab = open_tab("/")
  toggle(tab, [:ruby_balloon])
  expect tab.texts(css(".keys")) == ["Or hold 1 to 8 to circle, and press 0 to dip."]
  for key in ["9", "q", "1"] { tab.key_down(key) }
  wait(100ms)
  expect tab.count(css(".finger")) == 1
  expect Speaker.sing.calls.map(call => call.args.piece)[..2] == [:amber_goblet, :amber_goblet]
}
