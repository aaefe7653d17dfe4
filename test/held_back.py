#!/usr/bin/env python3
"""Checks the advice against Chromium's own rule for sound, which a finger turns on as it lifts."""
import json
import math
import os
import sys
import time

sys.dont_write_bytecode = True
import studio

TAP = "Tap anywhere to turn on the sound."
BEGIN = "Press on a rim, and circle it steadily until it sings."
STEADY = "That’s it. Keep it steady."

PHONE = {"size": (390, 844), "is_phone": True}
DESK = {"size": (1280, 800)}

# Listens to the real AudioContext, and notes all the advice that's given.
SPY = """
  window.said = new Set();
  window.advice = () => document.querySelector('.advice')?.textContent;
  new MutationObserver(() => advice() && said.add(advice()))
    .observe(document, { subtree: true, childList: true, characterData: true });

  const connect = AudioNode.prototype.connect;
  AudioNode.prototype.connect = function (to) {
    if (to instanceof AudioDestinationNode) {
      connect.call(this, window.ear = new AnalyserNode(this.context));
    }
    return connect.call(this, to);
  };

  window.isHeard = () => {
    const samples = new Float32Array(2048);
    window.ear?.getFloatTimeDomainData(samples);
    return ear.context.state === 'running' && Math.max(...samples) > 0.05;
  };
"""


def expect_advice(tab, words):
    if not tab.comes_true(f"advice() === {json.dumps(words)}"):
        raise AssertionError(f"the advice is “{tab.evaluate('advice()')}”, and not “{words}”")


def finger(tab, step, point):
    tab.call("Input.dispatchTouchEvent", type=f"touch{step}",
             touchPoints=[] if step == "End" else [point])


def mouse(tab, step, point):
    kind = {"Start": "mousePressed", "Move": "mouseMoved", "End": "mouseReleased"}[step]
    tab.call("Input.dispatchMouseEvent", type=kind, button="left", clickCount=1, **point)


def circle_goblet(tab, pointer, seconds, until="false"):
    """Circles once a second without lifting. Says whether `until` came true and cut that short."""
    box = tab.evaluate("document.querySelector('#glass-2 .rim').getBoundingClientRect().toJSON()")

    def at(turns):
        return {"x": box["x"] + box["width"] * (0.5 + 0.43 * math.cos(math.tau * turns)),
                "y": box["y"] + box["height"] / 2 + box["width"] * 0.29 * math.sin(math.tau * turns)}

    pointer(tab, "Start", at(0))
    start = time.monotonic()
    while (passed := time.monotonic() - start) < seconds:
        pointer(tab, "Move", at(passed))
        if tab.evaluate(until):
            return True
    return False


def expect_to_sing(tab, pointer):
    sings = f"isHeard() && advice() === {json.dumps(STEADY)}"
    assert circle_goblet(tab, pointer, 15, until=sings), "the stroke isn't heard and praised"


def a_first_stroke_on_a_phone_asks_for_a_tap_and_the_next_is_heard(open_tab):
    tab = open_tab(**PHONE, script=SPY)
    circle_goblet(tab, finger, 6)
    assert not tab.evaluate("isHeard()"), "this browser doesn't hold the sound back"
    said = tab.evaluate("[...said]")
    assert said == [TAP], f"while it was silent, the page said {said}"
    finger(tab, "End", None)
    tab.tap("h1")
    expect_to_sing(tab, finger)
    tab.close()


def a_first_stroke_with_a_mouse_is_heard(open_tab):
    tab = open_tab(**DESK, script=SPY)
    expect_advice(tab, BEGIN)
    expect_to_sing(tab, mouse)
    assert TAP not in tab.evaluate("[...said]"), "she was asked to tap"
    tab.close()


CHECKS = [
    a_first_stroke_on_a_phone_asks_for_a_tap_and_the_next_is_heard,
    a_first_stroke_with_a_mouse_is_heard,
]

with studio.serving(os.environ["SITE"], studio.Tab) as opener:
    sys.exit(studio.run_checks(CHECKS, opener))
