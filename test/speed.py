#!/usr/bin/env python3
"""Checks that the hardest tunes don't stall the built page. `stet test --scripts` runs this."""
import sys
import time

sys.dont_write_bytecode = True
import studio

NAMES = "C C# D D# E F F# G G# A A# B".split()

LAY = "Lay the table for this tune"

# Each is written out to 200 notes, and the table is laid for it if that's offered.
TUNES = {
    "the twelve notes that have the most glasses": range(72, 84),
    "eight easy notes, and then four that have three glasses": [*range(74, 82), *range(85, 89)],
    "every note that a glass reaches": range(64, 89),
    "six octaves": range(36, 108),
}

# With the typing, each takes about a tenth of this.
LIMIT_SECONDS = 3

# Puts away every third glass, tries each of the others in its place, and brings it back. Gives
# the time of the slowest press, in seconds.
RUMMAGE = """(async () => {
  let slowest = 0;
  const press = async button => {
    const start = Date.now(), before = button.ariaPressed;
    button.click();
    await null;
    if (button.ariaPressed === before) throw new Error("The press did nothing.");
    slowest = Math.max(slowest, Date.now() - start);
  };
  const shelved = isOut => document.querySelectorAll(`.shelved[aria-pressed=${isOut}]`);
  const others = shelved(false);
  for (const glass of [...shelved(true)].filter((_, i) => i % 3 === 0)) {
    await press(glass);
    for (const other of others) { await press(other); await press(other); }
    await press(glass);
  }
  return slowest / 1000;
})()"""


@studio.check
def no_tune_stalls_the_page_or_the_cupboard(open_tab):
    slowest = 0
    tab = open_tab(seconds=1)
    tab.write_tune("C")  # The first press sets the sound up, which isn't to be timed.
    for title, notes in TUNES.items():
        words = [f"{NAMES[note % 12]}{note // 12 - 1}" for note in notes]
        start = time.monotonic()
        tab.write_tune(" ".join((words * 200)[:200]))
        if tab.offers(LAY):
            tab.accept(LAY)
        assert tab.evaluate("document.querySelectorAll('.bead').length") == 200
        assert tab.evaluate("document.querySelectorAll('.fill-line').length") == 12
        seconds = time.monotonic() - start
        tab.activate("#cupboard")
        press = tab.evaluate(RUMMAGE)
        tab.activate(".cupboard footer button")
        slowest = max(slowest, seconds, press)
        print(f"{seconds:.2f} s, and up to {press:.2f} s in the cupboard: {title}")
    assert slowest <= LIMIT_SECONDS, f"the slowest took {slowest:.2f} s"


studio.run_checks(studio.RecordedTab)
