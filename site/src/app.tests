import test_tabs { css, open_tab }
import ./helpers { drops_in, on_glass, pour_to_lines }

with test_tabs

test "dinner has left nine glasses a quarter full" {
  tab = open_tab("/")
  expect tab.texts(css(".drops")) == [60, 52, 50, 42, 45, 35, 37, 30, 22].map(n => "{n}")
  expect tab.texts(css(".tally")) == ["377 in the jug 373 in the glasses 750 drops in all"]
}

test "a card tells its glass's range" {
  tab = open_tab("/")
  expect tab.attribute(on_glass(2, ".place-card"), "data-tip")
    == "Amber goblet, from C♯5 down to A4"
}
