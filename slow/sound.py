#!/usr/bin/env python3
"""Checks the samples that the built page puts out. README.md says how to run this."""
import math
import os
import sys

sys.dont_write_bytecode = True
sys.path.insert(0, os.path.join(os.path.dirname(__file__), "..", "test"))
import studio

# Worked out by hand from the cupboard's table, for glasses that are a quarter full.
AFTER_DINNER = {1: 6870, 2: 7274, 3: 7489, 4: 7695, 5: 7874, 6: 8008, 7: 8285, 8: 8494, 9: 8794}

# A glass in full voice has a loudness of about 0.17, and this is 65 dB less.
SILENCE = 0.0001


def expect(what, value, least=-math.inf, most=math.inf):
    if not least <= value <= most:
        raise AssertionError(f"{what} is {value:.6g}, which isn't between {least} and {most}")


def expect_pitch(what, sound, cents, within=1):
    expect(f"the pitch of {what}", sound.pitch(), cents - within, cents + within)


@studio.check
def each_glass_sings_a_pure_tone_at_its_own_pitch(open_tab):
    for glass, cents in AFTER_DINNER.items():
        tab = open_tab(seconds=3)
        tab.hold_key(glass, 2.5)
        sound = tab.finish().at(2)
        expect_pitch(f"glass {glass}", sound, cents)
        expect(f"the loudness of glass {glass}", sound.loudness(), 0.1, 0.25)
        expect(f"the purity of glass {glass}", sound.share_near(cents), least=0.98)


@studio.check
def a_tone_builds_slowly_lingers_under_the_next_and_dies_away(open_tab):
    tab = open_tab(seconds=19)
    tab.hold_key(1, 3.5)
    tab.hold_key(5, 1.5)
    tab.wait(13)
    tape = tab.finish()
    full = tape.at(3).loudness()
    expect("the loudness in full voice", full, least=0.1)
    expect("the share of full voice at first", tape.at(0).loudness() / full, 0.05, 0.3)
    expect("the share of full voice after a second", tape.at(1).loudness() / full, 0.6, 0.85)
    for glass in (1, 5):
        share = tape.at(4.5).share_near(AFTER_DINNER[glass])
        expect(f"the share of glass {glass} in the chord", share, least=0.15)
    expect("the loudness at the end", tape.at(17.5).loudness(), most=SILENCE)


@studio.check
def a_dry_finger_squeaks_until_it_is_dipped(open_tab):
    tab = open_tab(seconds=40)
    tab.key_down(1)
    tab.wait(36)
    tab.hold_key(0, 3)
    tape = tab.finish()

    def shrillness(seconds):
        return tape.at(seconds).share_between(AFTER_DINNER[1] + 1300, math.inf)

    expect("a wet finger's shrillness", shrillness(20), most=0.01)
    expect("a dry finger's shrillness", shrillness(35.5), least=0.15)
    expect("a dry finger's loudness", tape.at(35.5).loudness(), least=0.02)
    expect("a dipped finger's shrillness", shrillness(38.5), most=0.01)


@studio.check
def nine_glasses_are_all_heard_and_do_not_clip(open_tab):
    tab = open_tab(seconds=6)
    for glass in AFTER_DINNER:
        tab.key_down(glass)
    tab.wait(5)
    tape = tab.finish()
    chord = tape.at(4.5)
    for glass, cents in AFTER_DINNER.items():
        expect(f"the share of glass {glass}", chord.share_near(cents), least=0.05)
    expect("the peak", tape.peak(), most=1)


@studio.check
def twelve_glasses_are_all_heard_and_do_not_clip(open_tab):
    tab = open_tab(seconds=14)
    tab.write_tune("C C# D D# E F F# G G# A A# B")
    tab.accept("Lay the table for this tune")
    tab.click(".pour-all")
    tab.wait(8)
    for key in [*range(1, 10), *"qwe"]:
        tab.key_down(key)
    tab.wait(5)
    tape = tab.finish()
    chord = tape.at(12.5)
    for note in range(72, 84):
        expect(f"the share of note {note}", chord.share_near(note * 100), least=0.04)
    expect("the peak", tape.peak(), most=1)


@studio.check
def a_glass_that_is_put_away_falls_silent_whether_it_was_rubbed_or_struck(open_tab):
    for source, seconds in ((".tools .primary", 0.6), ("#glass-2 .instrument", 0.05)):
        tab = open_tab(seconds=4)
        tab.click(source)
        tab.wait(seconds)
        tab.click("#cupboard")
        tab.activate("#shelved-amber_goblet")
        tab.wait(3)
        tape = tab.finish()
        expect("the peak before", tape.peak(), least=0.05)

        # The echo alone is about 0.02, and a glass that's left to fade is 0.25 or more.
        expect("the room's echo", tape.at(seconds + 0.15).loudness() / tape.peak(), most=0.05)
        expect("the loudness after that", tape.at(seconds + 1.5).loudness(), most=SILENCE)


@studio.check
def a_glass_that_is_moved_rings_on_at_its_own_pitch(open_tab):
    tab = open_tab(seconds=4)
    tab.hold_key(1, 2)
    tab.click("#glass-1 .to-right")
    tab.wait(1)
    sound = tab.finish().at(2.05)
    expect("the loudness", sound.loudness(), least=0.05)
    expect("the share of its own pitch", sound.share_near(AFTER_DINNER[1]), least=0.98)


@studio.check
def a_glass_falls_silent_if_the_frames_stop_as_in_a_hidden_tab(open_tab):
    tab = open_tab(seconds=8)
    tab.key_down(1)
    tab.wait(2)
    tab.wait(5, has_frames=False)
    tape = tab.finish()
    expect("the loudness before", tape.at(1.5).loudness(), least=0.1)
    expect("the loudness after", tape.at(6).loudness(), most=SILENCE)


@studio.check
def the_very_first_click_or_tap_on_a_glass_clinks_at_its_pitch(open_tab):
    for press in (studio.Tab.click, studio.Tab.tap):
        tab = open_tab(seconds=3)
        press(tab, "#glass-3 .instrument")
        tape = tab.finish()
        expect_pitch("the clink", tape.at(0), AFTER_DINNER[3], within=5)
        expect("the clink's peak", tape.at(0).peak(), 0.05, 1)
        expect("the loudness afterward", tape.at(2).loudness(), most=SILENCE)


@studio.check
def each_button_that_makes_a_sound_is_heard_the_first_time_however_it_is_pressed(open_tab):
    for button in (".tools .primary", ".pour-all", '[aria-label="Pour into glass 1"]'):
        for press in (studio.Tab.click, studio.Tab.tap, studio.Tab.activate):
            tab = open_tab(seconds=1)
            press(tab, button)
            tab.wait(0.3)
            expect(f"the peak for {press.__name__} on {button}", tab.finish().peak(), least=0.01)


@studio.check
def water_drips_as_it_is_poured_and_lowers_a_ringing_glass(open_tab):
    tab = open_tab(seconds=10)
    tab.click('[aria-label="Pour into glass 9"]', held_for=1)
    tab.key_down(1)
    tab.wait(2)
    tab.click('[aria-label="Pour into glass 1"]', held_for=6.5)
    tape = tab.finish()
    expect("the loudness of the stream", tape.at(0.5).loudness(), 0.003, 0.1)
    expect_pitch("the glass at first", tape.at(2.5), AFTER_DINNER[1])
    expect_pitch("the full glass", tape.at(9), 6950 - 560)


@studio.check
def glasses_that_are_poured_to_their_lines_play_the_tune_in_tune(open_tab):
    tab = open_tab(seconds=19)
    tab.click(".pour-all")
    tab.wait(6)
    tab.click(".tools .primary")
    tab.wait(12)
    tape = tab.finish()

    # These are the beats of "Twinkle, Twinkle", which last 0.72 seconds each.
    for beat, note in enumerate([72, 72, 79, 79, 81, 81, 79, 79, 77, 77, 76, 76, 74, 74, 72, 72]):
        expect_pitch(f"beat {beat + 1}", tape.at(6.37 + 0.72 * beat), note * 100, within=6)


@studio.check
def muting_silences_a_singing_glass_until_it_is_undone(open_tab):
    tab = open_tab(seconds=5)
    tab.click('[aria-label="Mute"]')
    tab.key_down(1)
    for seconds in (2, 1, 1):
        tab.wait(seconds)
        tab.click('[aria-label="Mute"]')
    tape = tab.finish()
    expect("the loudness when muted from the start", tape.at(1.5).loudness(), most=SILENCE)
    expect("the loudness when it's undone", tape.at(2.5).loudness(), least=0.1)
    expect("the loudness when muted again", tape.at(3.5).loudness(), most=SILENCE)


studio.run_checks(studio.RecordedTab)
