import test_tabs { css, open_tab, wait }
import ./helpers {
  QuietSpeaker, advice, circle_goblet, glow, hold_key, on_glass, open_in_chromium, store_tune,
  tally,
}
import ./sound/speaker { Speaker }

with test_tabs, Speaker = QuietSpeaker {}

test "circling a rim makes it ring, and it rings on while another is started" {
  set_time_limit(120s)
  tab = open_tab("/")
  circle_goblet(tab, 1.0, 3)
  expect glow(tab, 2) > 0.85 and glow(tab, 3) == 0.0
  expect advice(tab) == "That’s it. Keep it steady."
  expect tab.attribute(css(".finger"), "transform") == "translate(52.0 -170.0)"
  tab.pointer_up()
  hold_key(tab, "3", 1s)
  expect 0.4 < glow(tab, 2) < 0.6 and glow(tab, 3) > 0.6
  wait(10s)
  expect tab.count(css(".ringing, .finger")) == 0
}

test "circling too fast or too slowly gets advice and no tone" {
  set_time_limit(120s)
  (speed, words) = each(
    (5.0, "Gently! About one circle a second."),
    (0.2, "A little faster: about one circle a second."),
  )
  tab = open_tab("/")
  circle_goblet(tab, speed, 2)
  expect advice(tab) == words and glow(tab, 2) < 0.05
}

test "a finger dries and squeaks, and wetting it takes nothing from the jug" {
  tab = open_tab("/")
  tab.set_frame_rate(10)
  before = tally(tab)
  tab.key_down("1")
  wait(35s)
  expect tab.count(css(".squeak")) == 1
  expect advice(tab) == "Your finger is drying. Dip it in the bowl."
  if each(true, false) { tab.click("Wet your finger") } else { tab.press("0") }
  wait(1s)
  expect tab.count(css(".squeak")) == 0 and glow(tab, 1) > 0.7
  expect tally(tab) == before
}

test "several fingers play at once, and each is lifted by itself" {
  tab = open_tab("/")
  tab.finger_down(on_glass(1, ".instrument"), 40, -210, finger: 1)
  tab.finger_down(on_glass(2, ".instrument"), 40, -170, finger: 2)
  tab.key_down("9")
  expect tab.count(css(".finger")) == 3
  tab.finger_up(finger: 1)
  expect tab.count(css(".finger")) == 2 and tab.count(on_glass(1, ".finger")) == 0
  tab.cancel_touch()
  expect tab.count(css(".finger")) == 1 and tab.count(on_glass(9, ".finger")) == 1
}

test "a key that's held as the player leaves the tab doesn't stick" {
  tab = open_tab("/")
  tab.key_down("4")
  tab.hide()
  tab.show()
  expect tab.count(css(".finger")) == 0
}

test "the browser's own shortcuts don't play" {
  tab = open_tab("/")
  tab.key_down("ctrl")
  tab.key_down("4")
  expect tab.count(css(".finger")) == 0
}

test "a key that's let go after a dialog has opened doesn't stick" {
  tab = open_tab("/")
  tab.key_down("4")
  tab.click("Write a tune")
  tab.key_up("4")
  expect tab.count(css(".finger")) == 0
}

// Only in Chromium does a select open, and search for what's typed.
test "playing a glass just after picking a tune doesn't pick one whose title begins with its key" {
  tab = open_in_chromium()
  store_tune(tab, "E D C-", title: "3 Blind Mice")
  tab.focus("Tune")
  tab.press("3")
  expect tab.value("Tune") == "0"
}

test "on any kind of control, a number key plays or dips and does nothing else, even as it repeats" {
  set_time_limit(120s)
  tab = open_in_chromium()
  control = each("Tune", "Pour into glass 1", "Listen", "The notes")
  for number in 0..=9 {
    // A select searches for all that's been typed in the last second, until it loses the focus.
    tab.focus("Mute")
    tab.focus(control)
    store_tune(tab, "C", title: "{number} bells")
    before = tab.texts(css(".bead, .drops, .tools button"))
    tab.key_down("{number}")
    tab.key_repeat("{number}")
    expect tab.count(css(".finger")) == min(number, 1)
    expect tab.count(on_glass(number, ".finger")) == min(number, 1)
    tab.key_up("{number}")
    expect tab.texts(css(".bead, .drops, .tools button")) == before
  }
}

test "a key that's let go while the list of tunes is open doesn't stick" {
  tab = open_in_chromium()
  tab.key_down("4")
  tab.click("Tune")
  tab.key_up("4")
  expect tab.count(css(".finger")) == 0
}

test "however a control that opens something is worked, a key that's then let go doesn't stick" {
  set_time_limit(120s)
  tab = open_in_chromium()
  control = each("Tune", "Write a tune", "Cupboard")
  for way in ["click", "tap", "space", "enter", "alt+down", "f4"] {
    tab.key_down("4")
    expect tab.count(css(".finger")) == 1
    match way {
      "click" => tab.click(control)
      "tap" => tab.tap(control)
      else => tab.press_in(control, way)
    }

    tab.key_up("4")
    expect tab.count(css(".finger")) == 0
    tab.press("escape")
  }
}

test "a chord can be played while the list of tunes has the focus" {
  tab = open_tab("/")
  tab.focus("Tune")
  for key in ["2", "4", "5"] { tab.key_down(key) }
  expect tab.count(css(".finger")) == 3
}
