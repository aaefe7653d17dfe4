import test_tabs { BrowserTab, css, open_tab, wait }
import ./helpers {
  QuietSpeaker, advice, glow, hold_key, on_glass, pour_to_lines, store_tune, write,
}
import ./sound/speaker { Speaker }

with test_tabs, Speaker = QuietSpeaker {}

// F is on glass 4, G on glass 5 and A on glass 7.
fn ready_for_au_clair() -> BrowserTab {
  tab = open_tab("/")
  tab.set_frame_rate(20)
  tab.type("Tune", "Au clair de la lune")
  pour_to_lines(tab)
  tab
}

test "the page follows the player through a tune, and toasts her at the end" {
  tab = ready_for_au_clair()
  hold_key(tab, "1", 1s)
  expect advice(tab) == "All in tune. Begin with glass 4, for F5."
  hold_key(tab, "4", 2s)
  expect tab.count(css(".played")) == 3 and advice(tab) == "Next is glass 5, for G5."
  expect tab.texts(css("[aria-current=step] .bead")) == ["5 G5"]
  expect tab.count(css(".cue")) == 1 and tab.count(on_glass(5, ".cue")) == 1
  for key in ["5", "7", "5", "4", "7", "5"] { hold_key(tab, key, 1500ms) }
  expect tab.count(css(".played")) == 10

  clinks = Speaker.clink.calls.size
  hold_key(tab, "4", 4s)
  expect advice(tab) == "Bravo! You played the whole tune."
  expect Speaker.clink.calls.size == clinks + 3
  tab.click("Start over")
  expect tab.count(css(".played")) == 0
}

test "a glass that's out of tune doesn't count, and the page says how to tune it" {
  tab = open_tab("/")
  hold_key(tab, "2", 2s)
  expect tab.count(css(".played")) == 0
  expect advice(tab) == "Hold + under glass 2 to pour up to its line."
}

test "a glass that's only ringing on doesn't play the next note" {
  tab = ready_for_au_clair()
  hold_key(tab, "4", 850ms)
  wait(3s)
  expect tab.count(css(".played")) == 1
}

test "another tune starts from its beginning" {
  tab = ready_for_au_clair()
  hold_key(tab, "4", 2s)
  tab.type("Tune", "Ode to Joy")
  expect tab.count(css(".played")) == 0 and tab.is_disabled("Start over")
}

test "notes that have no glass are passed over" {
  tab = ready_for_au_clair()
  for _ in 0..8 { tab.click("A semitone higher") }
  pour_to_lines(tab)
  for key in ["8", "9", "8", "9", "8"] { hold_key(tab, key, 2s) }
  expect advice(tab) == "Bravo! You played every note that has a glass."
}

test "if no note has a glass, there's nothing to pour or listen to, but she can still play" {
  tab = open_tab("/")
  write(tab, "C2")
  expect tab.texts(css(".task")) == List.filled(9, "spare") and tab.texts(css(".bead")) == ["× C2"]
  expect tab.is_disabled("Listen") and tab.is_disabled("Pour for me")
  hold_key(tab, "1", 1s)
  expect advice(tab) == "Try another key, or play whatever you like."
}

test "the toast clinks from the lowest note up, and not along the row" {
  tab = open_tab("/")
  write(tab, "G F E")
  pour_to_lines(tab)
  clinks = Speaker.clink.calls.size
  for key in ["5", "6", "4"] { hold_key(tab, key, 1s) }
  expect advice(tab) == "Bravo! You played the whole tune."
  wait(2s)
  toast = Speaker.clink.calls[clinks..].map(call => call.args)
  expect toast.map(it => "{it.piece.label} {it.hertz.to_fixed(0)}")
    == ["Olive bell 660", "Teal coupe 698", "Jade claret 784"]
}

// The note of the loudest glass in the latest frame.
fn loudest_note() -> Int {
  calls = Speaker.sing.calls
  loudest = calls[calls.size - 3..].max_by(call => call.args.tone) else panic("nothing was heard")
  (69.0 + 12.0 * (loudest.args.hertz / 440.0).log2()).round().to_int_clamped(0, 127)
}

test "Listen plays the tune in time, without drying the player's finger or playing for her" {
  tab = ready_for_au_clair()
  tab.click("Listen")
  var beats = List<Int>()
  for _ in 0..16 {
    wait(500ms)
    beats.push(loudest_note())
    wait(220ms)
  }

  expect beats == [77, 77, 77, 79, 81, 81, 79, 79, 77, 81, 79, 79, 77, 77, 77, 77]
  wait(100ms)
  expect tab.is_visible("Listen") and tab.count(css(".finger, .played")) == 0
  expect tab.attribute(css(".wetness span"), "style")?.contains("100%") == true
}

test "Listen plays the glasses as they are, even out of tune" {
  tab = open_tab("/")
  tab.click("Listen")
  wait(500ms)
  expect loudest_note() == 73 and advice(tab).starts_with("These glasses are out of tune.")
}

test "listening ends when it's stopped, or another tune is chosen" {
  tab = open_tab("/")
  tab.set_frame_rate(10)
  tab.type("Tune", "Ode to Joy")
  tab.click("Listen")
  wait(12s)
  expect glow(tab, 6) > 0.5
  if each(true, false) { tab.click("Stop") } else { tab.type("Tune", "Au clair de la lune") }
  wait(12s)
  expect tab.is_visible("Listen") and tab.count(css(".finger, .ringing")) == 0
}

fn is_next_bead_in_view(tab: BrowserTab) -> Bool {
  tab.bounding_box(css("[aria-current=step]")).overlaps(tab.bounding_box("The notes"))
}

test "a new tune is shown from its beginning, though she had looked at the end of the last" {
  tab = open_tab("/")
  tab.set_reduced_motion(true)
  tab.type("Tune", "Ode to Joy")
  tab.scroll_by("The notes", 2000, 0)
  expect not is_next_bead_in_view(tab)
  tab.type("Tune", "Happy Birthday")
  expect is_next_bead_in_view(tab)
}

type Change = pick | rewrite | transpose

test "however the tune changes, begun or not, the bead that she's to play comes into view" {
  set_time_limit(120s)
  tab = open_tab("/")
  tab.set_reduced_motion(true)
  tab.set_frame_rate(10)

  // Glass 4 is already in tune for F.
  store_tune(tab, "F ".repeat(40))
  tab.type("Tune", "My tune")
  if each(false, true) { hold_key(tab, "4", 1s) }
  tab.scroll_by("The notes", 2000, 0)
  expect not is_next_bead_in_view(tab)
  match each(Change.pick, :rewrite, :transpose) {
    :pick => tab.type("Tune", "Ode to Joy")
    :rewrite => store_tune(tab, "G ".repeat(40))
    :transpose => tab.click("A semitone higher")
  }

  expect is_next_bead_in_view(tab)
}
