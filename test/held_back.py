#!/usr/bin/env python3
"""Checks the advice against Chromium's own rule for sound, which a finger turns on as it lifts."""
import json
import math
import sys
import time

sys.dont_write_bytecode = True
import studio

TAP = "Tap anywhere to turn on the sound."
BEGIN = "Press on a rim, and circle it steadily until it sings."
STEADY = "That’s it. Keep it steady."

PHONE = {"size": (390, 844), "is_phone": True}
DESK = {"size": (1280, 800)}

# Listens to the real AudioContext, and notes all the advice that's given.
SPY = """
  window.said = new Set();
  window.advice = () => document.querySelector('.advice')?.textContent;
  new MutationObserver(() => advice() && said.add(advice()))
    .observe(document, { subtree: true, childList: true, characterData: true });

  const connect = AudioNode.prototype.connect;
  AudioNode.prototype.connect = function (to) {
    if (to instanceof AudioDestinationNode) {
      connect.call(this, window.ear = new AnalyserNode(this.context));
    }
    return connect.call(this, to);
  };

  window.isHeard = () => {
    const samples = new Float32Array(2048);
    window.ear?.getFloatTimeDomainData(samples);
    return ear.context.state === 'running' && Math.max(...samples) > 0.05;
  };
"""

# A browser that holds the sound back whenever the test says so, as one may during a phone call.
STRICT = """
  let context, isHeld = true;
  window.AudioContext = class extends AudioContext {
    constructor() { super(); context = this; if (isHeld) this.suspend(); }
    resume() { return isHeld ? new Promise(() => {}) : super.resume(); }
  };
  window.setHeld = held => (isHeld = held) ? context.suspend() : context.resume();
"""


def expect_advice(tab, words):
    if not tab.comes_true(f"advice().startsWith({json.dumps(words)})"):
        raise AssertionError(f"the advice is “{tab.evaluate('advice()')}”, and not “{words}”")


def circle_goblet(tab, pointer, seconds, until="false"):
    """Circles once a second without lifting, by `tab.finger` or `tab.mouse`. Says whether `until`
    came true and cut that short."""
    box = tab.evaluate("document.querySelector('#glass-2 .rim').getBoundingClientRect().toJSON()")

    def at(turns):
        angle = math.tau * turns
        return {"x": box["x"] + box["width"] * (0.5 + 0.43 * math.cos(angle)),
                "y": box["y"] + box["height"] / 2 + box["width"] * 0.29 * math.sin(angle)}

    pointer("down", at(0))
    start = time.monotonic()
    while (passed := time.monotonic() - start) < seconds:
        pointer("move", at(passed))
        if tab.evaluate(until):
            return True
    return False


def expect_to_sing(tab, pointer):
    sings = f"isHeard() && advice() === {json.dumps(STEADY)}"
    assert circle_goblet(tab, pointer, 15, until=sings), "the stroke isn't heard and praised"


@studio.check
def a_first_stroke_on_a_phone_asks_for_a_tap_and_the_next_is_heard(open_tab):
    tab = open_tab(**PHONE, script=SPY)
    circle_goblet(tab, tab.finger, 6)
    assert not tab.evaluate("isHeard()"), "this browser doesn't hold the sound back"
    said = tab.evaluate("[...said]")
    assert said == [TAP], f"while it was silent, the page said {said}"
    tab.finger("up")
    tab.tap("h1")
    expect_to_sing(tab, tab.finger)
    tab.close()


@studio.check
def a_first_stroke_with_a_mouse_is_heard(open_tab):
    tab = open_tab(**DESK, script=SPY)
    expect_advice(tab, BEGIN)
    expect_to_sing(tab, tab.mouse)
    assert TAP not in tab.evaluate("[...said]"), "she was asked to tap"
    tab.close()


def hold_pour(tab, pointer):
    pointer("down", tab.middle_of('[aria-label="Pour into glass 9"]'))
    assert tab.comes_true("document.querySelector('#glass-9 .drops').textContent === '90'")


@studio.check
def whatever_she_is_doing_the_advice_follows_the_sound(open_tab):
    # How she begins, what she's told with the sound on, and whether it's by a finger.
    deeds = [
        (lambda tab: tab.finger("down", tab.middle_of("#glass-2 .rim")), "Keep holding", True),
        (lambda tab: tab.mouse("down", tab.middle_of("#glass-2 .rim")), "Keep holding", False),
        (lambda tab: hold_pour(tab, tab.finger), "That glass is full", True),
        (lambda tab: hold_pour(tab, tab.mouse), "That glass is full", False),
        (lambda tab: tab.tap(".tools .primary"), "These glasses are out of tune", True),
        (lambda tab: tab.key_down(2), STEADY, False),
    ]

    # A laptop may have a touch screen, and a tablet may have a mouse and keys.
    for device in (PHONE, DESK):
        for begin, usual, is_by_finger in deeds:
            tab = open_tab(**device, script=SPY + STRICT)
            expect_advice(tab, TAP if device is PHONE else BEGIN)
            begin(tab)
            silent = TAP if is_by_finger else BEGIN if usual == STEADY else usual
            expect_advice(tab, silent)
            assert STEADY not in tab.evaluate("[...said]"), "a silent stroke was praised"
            for is_held in (False, True):
                tab.call("Runtime.evaluate", userGesture=True,
                         expression=f"setHeld({json.dumps(is_held)})")
                expect_advice(tab, silent if is_held else usual)
            tab.close()


@studio.check
def a_tap_anywhere_does_turn_on_the_sound(open_tab):
    for target in ("h1", ".advice", "#jug", ".melody", "#cupboard", '[aria-label="Start over"]'):
        tab = open_tab(**PHONE, script=SPY)
        expect_advice(tab, TAP)
        tab.tap(target)
        expect_advice(tab, BEGIN)
        tab.close()


@studio.check
def no_tap_is_asked_for_if_the_sound_is_allowed_already_or_there_is_none(open_tab):
    tab = open_tab(**PHONE, script=SPY)
    tab.tap("h1")
    expect_advice(tab, BEGIN)

    # Chromium remembers the tap as she goes to another address on the same site.
    tab.evaluate("location.search = 'again'")
    is_on = "location.search === '?again' && window.ear?.context.state === 'running'"
    assert tab.comes_true(is_on), "the page didn't find that the sound is allowed"
    expect_advice(tab, BEGIN)
    tab.close()

    tab = open_tab(**PHONE, script=SPY + "delete window.AudioContext")
    assert circle_goblet(tab, tab.finger, 15, until=f"advice() === {json.dumps(STEADY)}")
    assert TAP not in tab.evaluate("[...said]"), "she was asked to tap"
    tab.close()


studio.run_checks(studio.Tab)
