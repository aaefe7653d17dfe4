import test_tabs { BrowserTab, css, open_tab }
import ./helpers { QuietSpeaker, laid, lines, pour_to_lines, toggle, write }
import ./sound/speaker { Speaker }

with test_tabs, Speaker = QuietSpeaker {}

const redraw = "Redraw the lines"

fn warning(tab: BrowserTab) -> Text { tab.texts(css(".trouble p")).join("") }

test "a glass that isn't needed isn't called so, and redrawing gives its note a glass" {
  tab = open_tab("/")
  write(tab, "G A G6")
  toggle(tab, [:teal_coupe])
  expect not tab.is_visible(redraw)
  toggle(tab, [:jade_claret])
  expect lines(tab) == "- - - - A5 - -" and tab.texts(css(".task"))[4] == "add {88 - 37}"
  expect warning(tab) == "No glass here can reach G6. G5 has no glass."
  (before, buttons) = (laid(tab), tab.texts(css(".trouble button")))
  tab.click(redraw)
  expect lines(tab) == "- - - - G5 A5 -" and laid(tab) == before
  expect tab.texts(css(".task"))[4..6] == ["add {125 - 37}", "add {118 - 30}"]
  expect warning(tab) == "No glass here can reach G6."
  expect buttons.size == 3 and buttons == [redraw] + tab.texts(css(".trouble button"))
}

test "redrawing is offered when it makes the water go round" {
  tab = open_tab("/")
  write(tab, "F4 A4 B4 D E G6")
  expect warning(tab).contains("take 860 drops") and not tab.is_visible(redraw)
  expect warning(tab).ends_with("No table fits the whole tune.")
  toggle(tab, [:brandy_snifter, :copper_balloon, :lime_claret])
  expect lines(tab).ends_with("- - -") and warning(tab).contains("take 860 drops")
  tab.click(redraw)
  expect lines(tab) == "A4 - D5 - - - - - - F4 B4 E5"
  pour_to_lines(tab)
  expect [9, 0, 10, 2, 11].map(place => laid(tab)[place]).join(", ")
    == "Brandy snifter 243, Ruby balloon 41, Copper balloon 104, Honey tulip 91, Lime claret 77"
  expect tab.count(css(".task.tuned")) == 5
}

fn after_a_visit_from_the_sherry(notes: Str) -> BrowserTab {
  tab = open_tab("/")
  write(tab, notes)
  toggle(tab, [:plum_sherry, :plum_sherry])
  pour_to_lines(tab)
  expect lines(tab) == "- - - - - - - - E6" and laid(tab)[8] == "Rose cordial 20"
  tab
}

test "every repeat of a skipped note counts" {
  tab = after_a_visit_from_the_sherry("D6 D6 D6 D6 E6")
  tab.click(redraw)
  pour_to_lines(tab)
  expect lines(tab) == "- - - - - - - - D6" and laid(tab)[8] == "Rose cordial 60"
}

test "redrawing isn't offered if it would only skip another note instead" {
  tab = after_a_visit_from_the_sherry("D6 E6")
  expect not tab.is_visible(redraw)
  expect warning(tab).starts_with("Every glass that reaches D6 is needed for another note.")
}

test "a glass that comes out spare may get a note by redrawing" {
  tab = open_tab("/")
  write(tab, "Eb6 E6 C2")
  toggle(tab, [:plum_sherry])
  expect lines(tab) == "- - - - - - - - E♭6 -" and not warning(tab).contains("needed")
  tab.click(redraw)
  pour_to_lines(tab)
  expect lines(tab) == "- - - - - - - - E6 E♭6"
  expect laid(tab)[8..] == ["Rose cordial 20", "Plum sherry 26"]
}
