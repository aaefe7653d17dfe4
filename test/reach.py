#!/usr/bin/env python3
"""Checks that buttons can be pressed and cards read. A page test can't set the size of the text."""
import pathlib
import sys

sys.dont_write_bytecode = True
import studio

REACH = pathlib.Path(__file__).with_name("reach.js").read_text()
JUG_OPACITY = "getComputedStyle(document.querySelector('#jug svg')).opacity"


def open_phone(open_tab):
    return open_tab(size=(360, 780), is_phone=True, script=REACH)


def set_font_size(tab, size):
    tab.call("Page.setFontSizes", fontSizes={"standard": size})
    assert tab.comes_true(f"getComputedStyle(document.documentElement).fontSize === '{size}px'")


def expect_to_fit(tab, sizes, buttons):
    faults = []
    for size in sizes:
        set_font_size(tab, size)
        found = tab.evaluate(f"[...reach.buttons('{buttons}'), ...reach.cards()]")
        faults += [f"\n  at size {size}, {fault}" for fault in found]
    tab.evaluate("scrollTo(0, 0)")
    assert not faults, "".join(faults)


@studio.check
def with_large_text_the_header_and_the_cards_fit_a_phone(open_tab):
    expect_to_fit(open_phone(open_tab), [16, 20, 24], "header button")


@studio.check
def every_button_and_card_fits_at_every_size_of_text(open_tab):
    tab = open_phone(open_tab)

    def look():
        expect_to_fit(tab, range(16, 25), "button, select")

    def toggle(*pieces):
        tab.activate("#cupboard")
        for piece in pieces:
            tab.activate(f"#shelved-{piece}")
        tab.activate(".cupboard footer button")

    # A card's longest words.
    tab.write_tune("F4")
    tab.activate(".pour-all")
    assert tab.comes_true("document.querySelector('.pour-all').disabled")
    assert tab.comes_true(f"{JUG_OPACITY} === '1'")
    tab.write_tune("A4")
    assert tab.evaluate(r"/take out \d{3}/.test(document.body.innerText)")
    look()

    # All of the warning's buttons, and all of the dialog's.
    tab.write_tune("G A G6")
    toggle("teal_coupe", "jade_claret")
    assert tab.evaluate("document.querySelectorAll('.trouble button').length") == 3
    look()
    tab.activate('[aria-label="Write a tune"]')
    look()
    tab.call("Input.insertText", text="g")
    assert tab.evaluate("document.querySelectorAll('.composer button').length") == 3
    look()
    tab.activate(".composer footer button:nth-last-child(2)")

    # Every number of glasses, and the cupboard.
    tab.write_tune("C C# D D# E F F# G G# A A# B")
    tab.accept("Lay the table for this tune")
    for _ in range(11):
        look()
        toggle(tab.evaluate("document.querySelector('.place').ariaLabel").lower().replace(" ", "_"))
    look()
    tab.activate("#cupboard")
    look()


@studio.check
def on_a_phone_the_jug_comes_from_the_left_just_at_the_end_of_a_row(open_tab):
    tab = open_phone(open_tab)
    for size, ends in ((16, [5]), (24, [3, 6, 9])):
        set_font_size(tab, size)
        sides = [tab.evaluate(f"reach.sideOfJug({glass})") for glass in range(1, 10)]
        expected = ["left" if glass in ends else "right" for glass in range(1, 10)]
        assert sides == expected, f"at size {size}, it comes from {sides}"
    tab.close()


@studio.check
def nothing_that_comes_and_goes_takes_a_click_from_a_button(open_tab):
    faults = []

    # The narrow window has two rows of glasses, and is tall enough to show them.
    for size in ((1280, 800), (390, 1100)):
        tab = open_tab(size=size, script=REACH)
        tips = "[...document.querySelectorAll('[data-tip]')].map(it => it.dataset.tip)"
        for tip in tab.evaluate(tips):
            tab.hover(tab.middle_of(f'[data-tip="{tip}"]'))
            shown = "document.querySelector(':popover-open [role=tooltip]')?.textContent"
            assert tab.comes_true(f"{shown} === '{tip}'"), f"“{tip}” didn't show"
            faults += tab.evaluate("reach.covered()")
            tab.hover({"x": 1, "y": 1})
            assert tab.comes_true(f"!{shown}"), f"“{tip}” didn't go"

        # The jug leaves its place to pour, and a finger circles a rim.
        tab.activate(".pour-all")
        tab.key_down(7)
        assert tab.comes_true(f"{JUG_OPACITY} === '0'")
        faults += tab.evaluate("reach.covered()")
        tab.close()
    assert not faults, "\n  ".join(["", *faults])


studio.run_checks(studio.Tab)
