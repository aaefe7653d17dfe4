import test_tabs { css, open_tab, role, wait }
import ./helpers {
  QuietSpeaker, advice, drops, hold_key, in_glasses, on_glass, pour_to_lines, tally,
}
import ./sound/speaker { Speaker }

with test_tabs

test "the first tune in README.md plays as it says" with Speaker = QuietSpeaker {} {
  tab = open_tab("/")
  tab.click("Write a tune")
  tab.type("Notes", "E D C D | E E E-")
  expect tab.is_visible("That’s 7 notes, for 3 glasses.")
  tab.click("Draw the lines")
  expect tab.texts(css(".bead b")).join(", ") == "4, 3, 2, 3, 4, 4, 4"
  pour_to_lines(tab)
  expect tab.texts(css(".task"))[1..4] == ["in tune", "in tune", "in tune"]
  for key in ["4", "3", "2", "3"] { hold_key(tab, key, 1s) }
  hold_key(tab, "4", 2s)
  expect advice(tab) == "Bravo! You played the whole tune."
}

test "dinner has left nine glasses a quarter full" {
  tab = open_tab("/")
  expect drops(tab) == "60 52 50 42 45 35 37 30 22"
  expect tally(tab) == "377 in the jug 373 in the glasses 750 drops in all"
}

test "a card tells its glass's range" {
  tab = open_tab("/")
  expect tab.attribute(on_glass(2, ".place-card"), "data-tip")
    == "Amber goblet, from C♯5 down to A4"
}

test "a glass's range can be seen with the keyboard alone" {
  tab = open_tab("/")
  tab.press_in("Pour into glass 1", "tab")
  wait(1s)
  expect tab.texts(role(:tooltip)) == ["Amber goblet, from C♯5 down to A4"]
}

test "going through the page with Tab shows every tip, apart from a disabled button's" {
  set_time_limit(120s)
  tab = open_tab("/")
  tab.focus("Other glasses")
  var seen = Set<Text>()
  while not tab.is_focused("Wet your finger") {
    tab.press("tab")
    wait(400ms)
    for tip in tab.texts(role(:tooltip)) { seen.add(tip) }
  }

  expect seen.size == tab.count(css("[data-tip]:not([disabled])"))
}

test "the whole table fits on the screen, and nothing spills out of a card" {
  set_time_limit(120s)
  tab = open_tab("/")
  pour_to_lines(tab)
  for (width, height) in [(360, 780), (390, 844), (820, 1100), (1366, 660), (1920, 1080)] {
    tab.resize(width, height)
    expect not tab.overflows_horizontally(css("html, .place-card, .tools"))
    expect tab.bounding_box(css("main")).height <= F64(height)
  }
}

test "with real sound, whatever is pressed, the drops that are shown add up" {
  set_time_limit(120s)
  tab = open_tab("/")
  tab.set_frame_rate(10)
  hold_key(tab, "3", 1s)
  tab.click("Listen")
  tab.click("Pour for me")
  for _ in 0..4 {
    tab.run_random_steps(15)
    poured = in_glasses(tab)
    expect tally(tab) == "{750 - poured} in the jug {poured} in the glasses 750 drops in all"
  }
}
