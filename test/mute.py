#!/usr/bin/env python3
"""Listens to the built page in Chromium, since a page test can't hear it."""
import time

from chromium import run_tests


def expect_silence(tab, seconds):
    time.sleep(seconds)
    heard = tab.run("secondsHeard()")
    assert heard <= 0.1, f"there was still sound {heard:.2f} s after Mute"


def mute_stops_the_applause(open_tab):
    tab = open_tab()
    tab.run("winMonday().then(untilHeard).then(() => listenAndClick('Mute'))")
    expect_silence(tab, 3)


def nothing_is_heard_from_mute_until_unmute(open_tab):
    tab = open_tab()

    # These are the first note before the browser has allowed it, a camera, a later note, and a note
    # that rings on into a pause.
    for moment in [
        "Promise.resolve(space('keydown'))",
        "untilAnotherEclipse()",
        "untilHeard()",
        "untilHeard().then(() => click('Pause'))",
    ]:
        tab.run(f"{moment}.then(() => listenAndClick('Mute'))")
        expect_silence(tab, 0.5)
        tab.run("space('keyup'); space('keydown')")
        expect_silence(tab, 1)
        tab.run("click('Unmute'); untilHeard()")


def unmute_does_not_bring_back_what_was_cut_off(open_tab):
    tab = open_tab()
    tab.run("space('keydown'); untilHeard().then(() => { click('Pause'); return listenAndClick('Mute') })")
    expect_silence(tab, 0.3)
    tab.run("listenAndClick('Unmute')")
    expect_silence(tab, 1)


def mute_works_when_it_cannot_be_saved(open_tab):
    tab = open_tab()
    tab.run("fillStorage(); space('keydown'); untilHeard().then(() => listenAndClick('Mute'))")
    expect_silence(tab, 1.5)
    assert tab.run("localStorage.getItem('eclipse-muted')") is None


def mute_in_one_tab_silences_the_others(open_tab):
    tab = open_tab()
    tab.run("addEventListener('storage', listenFromNow); space('keydown'); untilHeard()")
    open_tab().run("click('Mute')")
    expect_silence(tab, 1.5)


TESTS = [
    mute_stops_the_applause,
    nothing_is_heard_from_mute_until_unmute,
    unmute_does_not_bring_back_what_was_cut_off,
    mute_works_when_it_cannot_be_saved,
    mute_in_one_tab_silences_the_others,
]

# The ear's worklet is in a blob, which the page's security policy would refuse.
run_tests(TESTS, "ear.js", bypass_policy=True)
