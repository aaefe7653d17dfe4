import test_tabs { css, open_tab, wait }
import ./helpers { QuietSpeaker, glow, hold_key, names, on_glass }
import ./rules/cupboard
import ./sound/speaker { Speaker }

with test_tabs, Speaker = QuietSpeaker {}

// The first glass holds 60 of its 240 drops, which lower it from 6950 cents to 6870.
const first_glass_hertz = "432.4"

test "a glass sings at its own pitch, and the sound ends some time after the finger leaves" {
  tab = open_tab("/")
  hold_key(tab, "1", 3s)
  heard = Speaker.sing.calls.map(call => call.args)
  expect Speaker.wake.calls.size > 0
  expect heard.all(
    it => it.piece == :ruby_balloon
      and it.pan == -0.5
      and it.hertz.to_fixed(1) == first_glass_hertz
      and it.squeak == 0.0
  )
  expect heard[0].tone < 0.05 and heard[heard.size - 1].tone > 0.95
  wait(10s)
  count = Speaker.sing.calls.size
  wait(1s)
  expect count > heard.size and Speaker.sing.calls.size == count
}

test "a glass that's tapped clinks" {
  tab = open_tab("/")
  tab.click(on_glass(1, ".instrument"))
  expect Speaker.clink.calls.map(call => call.args.hertz.to_fixed(1)) == [first_glass_hertz]
}

test "the sound can be muted and brought back" {
  tab = open_tab("/")
  tab.click("Mute")
  tab.click("Mute")
  expect Speaker.set_muted.calls.map(call => call.args.is_muted) == [true, false]
}

test "a dry finger's squeak is heard" {
  tab = open_tab("/")
  tab.set_frame_rate(10)
  hold_key(tab, "1", 40s)
  last = Speaker.sing.calls[Speaker.sing.calls.size - 1].args
  expect last.squeak > 0.99 and last.tone < 0.2
}

test "Listen starts the sound even if it gets only a click, as from a screen reader" {
  tab = open_tab("/")
  tab.fire_event("Listen", "click")
  expect tab.is_visible("Stop") and Speaker.wake.calls.size > 0
}

test "with other glasses, only those that are still out ring on, and no finger stays" {
  tab = open_tab("/")
  for number in 1..=9 { tab.key_down("{number}") }
  wait(1s)
  tab.click("Other glasses")
  count = Speaker.sing.calls.size
  wait(100ms)
  expect tab.count(css(".finger")) == 0
  heard = Speaker.sing.calls[count..].map(call => call.args.piece)
  hushed = Speaker.hush.calls.map(call => call.args.piece)
  for place, piece in cupboard.ready_made(0) {
    stays = names(tab)[place] == piece.label
    expect (glow(tab, place + 1) > 0.0) == stays
    expect heard.has(piece) == stays and hushed.has(piece) == not stays
  }

  expect heard.all(piece => cupboard.ready_made(0).has(piece))
}
