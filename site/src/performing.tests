import test_tabs { BrowserTab, css, open_tab, wait }
import ./helpers { QuietSpeaker, advice, hold_key, on_glass, pour_to_lines }
import ./sound/speaker { Speaker }

with test_tabs, Speaker = QuietSpeaker {}

// F is on glass 4, G on glass 5 and A on glass 7.
fn ready_for_au_clair() -> BrowserTab {
  tab = open_tab("/")
  tab.set_frame_rate(20)
  tab.type("Tune", "Au clair de la lune")
  pour_to_lines(tab)
  tab
}

test "the page follows the player through a tune, and toasts her at the end" {
  tab = ready_for_au_clair()
  hold_key(tab, "1", 1s)
  expect advice(tab) == "All in tune. Begin with glass 4, for F5."
  hold_key(tab, "4", 2s)
  expect tab.count(css(".played")) == 3 and advice(tab) == "Next is glass 5, for G5."
  expect tab.texts(css("[aria-current=step] .bead")) == ["5 G5"]
  expect tab.count(css(".cue")) == 1 and tab.count(on_glass(5, ".cue")) == 1
  for key in ["5", "7", "5", "4", "7", "5"] { hold_key(tab, key, 1500ms) }
  expect tab.count(css(".played")) == 10

  clinks = Speaker.clink.calls.size
  hold_key(tab, "4", 4s)
  expect advice(tab) == "Bravo! You played the whole tune."
  expect Speaker.clink.calls.size == clinks + 3
  tab.click("Start over")
  expect tab.count(css(".played")) == 0
}

test "a glass that's out of tune doesn't count, and the page says how to tune it" {
  tab = open_tab("/")
  hold_key(tab, "2", 2s)
  expect tab.count(css(".played")) == 0
  expect advice(tab) == "Hold + under glass 2 to pour up to its line."
}

test "a glass that's only ringing on doesn't play the next note" {
  tab = ready_for_au_clair()
  hold_key(tab, "4", 850ms)
  wait(3s)
  expect tab.count(css(".played")) == 1
}

test "another tune starts from its beginning" {
  tab = ready_for_au_clair()
  hold_key(tab, "4", 2s)
  tab.type("Tune", "Ode to Joy")
  expect tab.count(css(".played")) == 0 and tab.is_disabled("Start over")
}

test "notes that have no glass are passed over" {
  tab = ready_for_au_clair()
  for _ in 0..8 { tab.click("A semitone higher") }
  pour_to_lines(tab)
  for key in ["8", "9", "8", "9", "8"] { hold_key(tab, key, 2s) }
  expect advice(tab) == "Bravo! You played every note that has a glass."
}
