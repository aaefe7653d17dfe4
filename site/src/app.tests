import test_tabs { css, open_tab, role, wait }
import ./helpers { drops, hold_key, in_glasses, on_glass, pour_to_lines, tally }

with test_tabs

test "dinner has left nine glasses a quarter full" {
  tab = open_tab("/")
  expect drops(tab) == "60 52 50 42 45 35 37 30 22"
  expect tally(tab) == "377 in the jug 373 in the glasses 750 drops in all"
}

test "a card tells its glass's range" {
  tab = open_tab("/")
  expect tab.attribute(on_glass(2, ".place-card"), "data-tip")
    == "Amber goblet, from C♯5 down to A4"
}

test "a glass's range can be seen with the keyboard alone" {
  tab = open_tab("/")
  tab.press_in("Pour into glass 1", "tab")
  wait(1s)
  expect tab.texts(role(:tooltip)) == ["Amber goblet, from C♯5 down to A4"]
}

test "going through the page with Tab shows every tip, apart from a disabled button's" {
  set_time_limit(120s)
  tab = open_tab("/")
  tab.focus("Other glasses")
  var seen = Set<Text>()
  while not tab.is_focused("Wet your finger") {
    tab.press("tab")
    wait(400ms)
    for tip in tab.texts(role(:tooltip)) { seen.add(tip) }
  }

  expect seen.size == tab.count(css("[data-tip]:not([disabled])"))
}

test "the whole table fits on the screen, and nothing spills out of a card" {
  set_time_limit(120s)
  tab = open_tab("/")
  pour_to_lines(tab)
  for (width, height) in [(360, 780), (390, 844), (820, 1100), (1366, 660), (1920, 1080)] {
    tab.resize(width, height)
    expect not tab.overflows_horizontally(css("html, .place-card, .tools"))
    expect tab.bounding_box(css("main")).height <= F64(height)
  }
}

test "with real sound, whatever is pressed, the drops that are shown add up" {
  set_time_limit(120s)
  tab = open_tab("/")
  tab.set_frame_rate(10)
  hold_key(tab, "3", 1s)
  tab.click("Listen")
  tab.click("Pour for me")
  for _ in 0..4 {
    tab.run_random_steps(15)
    poured = in_glasses(tab)
    expect tally(tab) == "{750 - poured} in the jug {poured} in the glasses 750 drops in all"
  }
}
