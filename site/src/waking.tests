import test_tabs { open_blank_tab, open_tab, wait }
import ./helpers { QuietSpeaker, advice, glow }
import ./sound/speaker { Speaker }

with test_tabs, Speaker = QuietSpeaker { holds_back: true }

const tap_first = "Tap anywhere to turn on the sound."
const begin = "Press on a rim, and circle it steadily until it sings."

test "a stroke that can't be heard isn't praised" {
  tab = open_tab("/")
  tab.key_down("2")
  wait(2s)
  expect glow(tab, 2) > 0.8 and advice(tab) == begin
}

test "she's asked to tap just when her latest press was a finger's" {
  tab = open_blank_tab()
  tab.add_touch_screen()
  tab.visit("/")
  expect advice(tab) == tap_first and Speaker.wake.calls.size == 1
  tab.press("0")
  expect advice(tab) == begin
  tab.tap("Wet your finger")
  expect advice(tab) == tap_first
  tab.click("Wet your finger")
  expect advice(tab) == begin
}
