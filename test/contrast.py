#!/usr/bin/env python3
"""Looks at the built page's pixels with forced colors on, which a page test can't turn on."""
from chromium import run_tests


def open_in_theme(open_tab, scheme):
    tab = open_tab()
    theme = {"forced-colors": "active", "prefers-color-scheme": scheme}
    features = [{"name": name, "value": value} for name, value in theme.items()]
    tab.send("Emulation.setEmulatedMedia", features=features)
    size = {"width": 1280, "height": 800, "deviceScaleFactor": 1, "mobile": False}
    tab.send("Emulation.setDeviceMetricsOverride", **size)
    return tab


def look(tab):
    tab.run(f"lookAt('{tab.send('Page.captureScreenshot')['data']}')")


def play_monday(open_tab, scheme):
    tab = open_in_theme(open_tab, scheme)
    tab.run("click('Start the song').then(() => play(10))")
    look(tab)
    played, to_come = tab.run("inkAcrossTrack(0.2)"), tab.run("inkAcrossTrack(0.4)")
    assert to_come >= 2, "the track can't be seen"
    assert played >= to_come + 4, "its bar can't be seen"

    tab.run("play(24).then(() => untilShown('.album'))")
    look(tab)
    no_stars = tab.run("inkOf('.rating')")

    tab.run("click('Show me').then(() => click('Start again'))")
    look(tab)
    assert tab.run("inkAcrossTrack(0.05)") >= to_come + 2, "the teacher's hold can't be seen"

    tab.run("click('Start the song').then(() => play(0.5))")
    tab.run("space('keydown'); play(3)")
    tab.run("space('keyup'); play(7.5).then(() => untilShown('.album'))")
    look(tab)
    assert tab.run("inkOf('.rating')") >= no_stars * 1.5, "three stars look like none"


def monday_in_a_dark_theme(open_tab):
    play_monday(open_tab, "dark")


def monday_in_a_light_theme(open_tab):
    play_monday(open_tab, "light")


run_tests([monday_in_a_dark_theme, monday_in_a_light_theme], "eye.js")
