#!/usr/bin/env python3
"""Checks that buttons can be pressed and cards read. A page test can't set the size of the text."""
import os
import pathlib
import sys

sys.dont_write_bytecode = True
import studio

REACH = pathlib.Path(__file__).with_name("reach.js").read_text()


def open_phone(open_tab):
    return open_tab(size=(360, 780), is_phone=True, script=REACH)


def expect_to_fit(tab, sizes, buttons):
    faults = []
    for size in sizes:
        tab.call("Page.setFontSizes", fontSizes={"standard": size})
        assert tab.comes_true(f"getComputedStyle(document.documentElement).fontSize === '{size}px'")
        found = tab.evaluate(f"[...reach.buttons('{buttons}'), ...reach.cards()]")
        faults += [f"\n  at size {size}, {fault}" for fault in found]
    assert not faults, "".join(faults)


def with_large_text_the_header_and_the_cards_fit_a_phone(open_tab):
    expect_to_fit(open_phone(open_tab), [16, 20, 24], "header button")


CHECKS = [
    with_large_text_the_header_and_the_cards_fit_a_phone,
]

with studio.serving(os.environ["SITE"], studio.Tab) as opener:
    sys.exit(studio.run_checks(CHECKS, opener))
