import json
import math { tau }
import test_tabs { BrowserTab, css, open_tab, wait }
import ./rules/cupboard { Piece }
import ./sound/speaker { Speaker }
import ./state/writing { Manuscript }

pub data QuietSpeaker { holds_back: Bool = false }

pub QuietSpeaker is Speaker {
  fn wake(self) {}

  fn wait_until(self, is_held_back: Bool) -> Speaker.wait_until {
    if is_held_back == @holds_back { :it_is } else { :never_will_be }
  }

  fn sing(self, _piece: Piece, _pan: F64, _hertz: F64, _tone: F64, _squeak: F64) {}
  fn clink(self, _piece: Piece, _hertz: F64) {}
  fn hush(self, _piece: Piece) {}
  fn drip(self, _fullness: F64) {}
  fn set_muted(self, _is_muted: Bool) {}
}

// For what the simulated browser doesn't do as a real one does. Asking about layout moves a test to
// Chromium.
pub fn open_in_chromium() -> BrowserTab {
  tab = open_tab("/")
  _ = tab.bounding_box("Tune")
  tab
}

// Glasses are numbered from 1 here, as they are on the page.
pub fn on_glass(number: Int, selector: Str) -> Text { css("#glass-{number} {selector}") }

pub fn advice(tab: BrowserTab) -> Text { tab.texts(css(".advice")).join("") }

pub fn warning(tab: BrowserTab) -> Text { tab.texts(css(".trouble p")).join("") }

// The words on the warning's buttons.
pub fn remedies(tab: BrowserTab) -> List<Text> { tab.texts(css(".trouble button")) }

// How brightly a glass is drawn as ringing, from 0 to 1.
pub fn glow(tab: BrowserTab, number: Int) -> F64 {
  if tab.count(on_glass(number, ".ringing")) == 0 { return 0.0 }
  number_in(tab, on_glass(number, ".ringing"), "opacity")
}

pub fn number_in(tab: BrowserTab, target: Str, attribute: Str) -> F64 {
  tab.attribute(target, attribute)?.to_float() else panic("there's no such number")
}

pub fn hold_key(tab: BrowserTab, key: Str, time: Duration) {
  tab.key_down(key)
  wait(time)
  tab.key_up(key)
}

// Presses on the amber goblet's rim, which is 170 above the table, and circles it without lifting.
pub fn circle_goblet(tab: BrowserTab, turns_a_second: F64, seconds: Int) {
  for step in 0..=seconds * 25 {
    angle = tau * turns_a_second * F64(step) / 25.0
    tab.point_at(on_glass(2, ".instrument"), 45.0 * angle.cos(), 30.0 * angle.sin() - 170.0)
    if step == 0 { tab.pointer_down() }
    wait(40ms)
  }
}

pub fn drops_in(tab: BrowserTab, number: Int) -> Int {
  tab.texts(on_glass(number, ".drops"))[0].to_int() else panic("that isn't a number")
}

pub fn tally(tab: BrowserTab) -> Text { tab.texts(css(".tally")).join("") }

pub fn hold_button(tab: BrowserTab, label: Str, time: Duration) {
  tab.focus(label)
  hold_key(tab, "enter", time)
}

pub fn pour_to_lines(tab: BrowserTab) {
  tab.click("Pour for me")
  wait(20s)
}

pub fn write(tab: BrowserTab, notes: Str) {
  tab.click("Write a tune")
  tab.type("Notes", notes)
  tab.click("Draw the lines")
}

// The page hears of this as if another tab had saved it.
pub fn store_tune(tab: BrowserTab, notes: Str, title: Str = "") {
  tab.store(:local, "own-tune", json.encode(Manuscript { title, notes }))
}

pub fn on_shelf(piece: Piece) -> Text { css("#shelved-{piece.name}") }

// Brings out or puts away each of these.
pub fn toggle(tab: BrowserTab, pieces: [Piece]) {
  tab.click("Cupboard")
  for piece in pieces { tab.click(on_shelf(piece)) }
  tab.click("Close")
}

fn glass_count(tab: BrowserTab) -> Int { tab.count(css(".instrument")) }

// Each glass's name, from the left.
pub fn names(tab: BrowserTab) -> List<Text> {
  List.filled_by(glass_count(tab), place => tab.name_of(on_glass(place + 1, "")))
}

// Each glass's name and drops, from the left.
pub fn laid(tab: BrowserTab) -> List<Text> {
  labels = names(tab)
  List.filled_by(labels.size, place => "{labels[place]} {drops_in(tab, place + 1)}")
}

// The note on each glass's line, from the left, and a dash for a spare glass.
pub fn lines(tab: BrowserTab) -> Text {
  notes = List.filled_by(glass_count(tab), place => {
    tab.texts(on_glass(place + 1, ".fill-line")).first() else "-"
  })

  notes.join(" ")
}

pub fn drops(tab: BrowserTab) -> Text { tab.texts(css(".drops")).join(" ") }

// What the cards' drops add up to.
pub fn in_glasses(tab: BrowserTab) -> Int {
  List.filled_by(glass_count(tab), place => drops_in(tab, place + 1)).sum()
}

pub fn in_jug(tab: BrowserTab) -> Int {
  tab.texts(css(".tally strong"))[0].to_int() else panic("that isn't a number")
}

// On the first table, this plays the C, C, G and G that "Twinkle" begins with.
pub fn play_four_notes(tab: BrowserTab) {
  tab.set_frame_rate(20)
  pour_to_lines(tab)
  for key in ["2", "5"] { hold_key(tab, key, 1500ms) }
}
