import test_tabs { css, open_tab }
import ./helpers { on_glass, pour_to_lines }

with test_tabs

test "dinner has left nine glasses a quarter full" {
  tab = open_tab("/")
  expect tab.texts(css(".drops")) == [60, 52, 50, 42, 45, 35, 37, 30, 22].map(n => "{n}")
  expect tab.texts(css(".tally")) == ["377 in the jug 373 in the glasses 750 drops in all"]
}

test "a card tells its glass's range" {
  tab = open_tab("/")
  expect tab.attribute(on_glass(2, ".place-card"), "data-tip")
    == "Amber goblet, from C♯5 down to A4"
}

test "the whole table fits on the screen, and nothing spills out of a card" {
  set_time_limit(120s)
  tab = open_tab("/")
  pour_to_lines(tab)
  for (width, height) in [(360, 780), (390, 844), (820, 1100), (1366, 660), (1920, 1080)] {
    tab.resize(width, height)
    expect not tab.overflows_horizontally(css("html, .place-card, .tools"))
    expect tab.bounding_box(css("main")).height <= F64(height)
  }
}
