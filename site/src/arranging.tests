import test_tabs { css, open_tab, role, wait }
import ./helpers {
  QuietSpeaker, drops_in, glow, in_jug, laid, open_in_chromium, play_four_notes, toggle, write,
}
import ./rules/cupboard
import ./sound/speaker { Speaker }

with test_tabs, Speaker = QuietSpeaker {}

test "glasses that are lined up stay in tune, and she keeps her place" {
  tab = open_tab("/")
  play_four_notes(tab)
  tab.click("Line them up")
  expect laid(tab).join(", ")
    == "Amber goblet 89, Honey tulip 91, Olive bell 82, Teal coupe 128, Jade claret 30, "
      + "Cobalt flute 88, Ruby balloon 60, Violet martini 30, Rose cordial 22"
  expect tab.texts(css(".task"))[..6].all(task => task == "in tune") and in_jug(tab) == 130
  expect tab.count(css(".played")) == 4
  expect tab.texts(css("li:nth-child(5)[aria-current=step] .bead")) == ["6 A5"]
}

test "a line stays on its glass, though another would take the same water" {
  tab = open_tab("/")
  toggle(tab, [:plum_sherry])
  toggle(tab, cupboard.ready_made(0)[..8])
  expect in_jug(tab) == 728
  write(tab, "C6")
  expect tab.texts(css(".task")) == ["add 62", "spare"]
  tab.click(each("Move the Rose cordial right", "Move the Plum sherry left"))
  expect laid(tab) == ["Plum sherry 0", "Rose cordial 22"]
  expect tab.texts(css(".task")) == ["spare", "add 62"]
  tab.click("Line them up")
  expect laid(tab) == ["Rose cordial 22", "Plum sherry 0"]
  expect tab.texts(css(".task")) == ["add 62", "spare"]
  toggle(tab, [:rose_cordial])
  expect tab.texts(css(".task")) == ["add 84"]
  tab.click("Cupboard")
  expect tab.is_visible("The table needs at least one glass, so the last can’t be put away.")
}

test "the focus goes with a glass, so one key takes it to the end of the row and no further" {
  // In a real browser, moving an element can cost it the focus.
  tab = open_in_chromium()
  (side, place) = each(("left", 0), ("right", 8))
  tab.focus("Move the Jade claret {side}")
  for _ in 0..5 { tab.press("enter") }
  expect laid(tab)[place] == "Jade claret 45" and tab.is_focused("Move the Jade claret {side}")
}

test "a click near the top of an arrow moves the glass, though its card's tip is showing" {
  tab = open_tab("/")
  arrow = "Move the Olive bell right"
  tab.point_at(arrow, tab.bounding_box(arrow).width / 2.0, 5)
  wait(1s)
  expect tab.has_text(role(:tooltip), "Olive bell")
  tab.pointer_down()
  tab.pointer_up()
  expect laid(tab)[3..5] == ["Jade claret 45", "Olive bell 42"]
}

test "a ringing glass takes its tone with it, and leaves the finger behind" {
  tab = open_tab("/")
  tab.key_down("1")
  wait(1s)
  tab.click("Move the Ruby balloon right")
  count = Speaker.sing.calls.size
  wait(100ms)
  expect glow(tab, 1) == 0.0 and glow(tab, 2) > 0.5 and tab.count(css(".finger")) == 0
  expect Speaker.sing.calls.all(call => call.args.piece == :ruby_balloon)
  expect Speaker.sing.calls[count].args.pan == -0.375 and Speaker.hush.calls.is_empty()
}

test "moving spare glasses stops Listen, and a pour that she's holding" {
  tab = open_tab("/")
  tab.click("Listen")
  tab.focus("Pour into glass 9")
  tab.key_down("enter")

  // This leaves the focus where it is, as a second finger would.
  tab.fire_event("Move the Rose cordial left", "click")
  wait(1s)
  expect tab.is_visible("Listen") and drops_in(tab, 8) == 23 and drops_in(tab, 9) == 30
}

test "lining up glasses that are in line interrupts nothing" {
  tab = open_tab("/")
  tab.click("Line them up")
  tab.click("Listen")
  tab.click("Line them up")
  expect tab.is_visible("Stop")
}
