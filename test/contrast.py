#!/usr/bin/env python3
"""Looks at the built page's pixels with forced colors on, which a page test can't turn on."""
import json

from chromium import run_tests

# These earn one star, two and three, in the week and on the tour.
WINS = zip(["rehearsal", "opening", "matinee", "show-2", "show-3", "show-4"], [3000, 2000, 900] * 2)
RECORDS = json.dumps({"best": {night: {"missed": 0, "ticks": ticks} for night, ticks in WINS}})


def open_in_theme(open_tab, scheme, scale=1):
    tab = open_tab()
    tab.set_media({"forced-colors": "active", "prefers-color-scheme": scheme})
    tab.resize(1280, 800, scale)
    return tab


def look(tab):
    tab.run(f"lookAt('{tab.send('Page.captureScreenshot')['data']}')")


def play_monday(open_tab, scheme):
    tab = open_in_theme(open_tab, scheme)
    tab.run("click('Start the song').then(() => play(10))")
    look(tab)
    played, to_come = tab.run("inkAcrossTrack(0.2)"), tab.run("inkAcrossTrack(0.4)")
    assert to_come >= 2, "the track can't be seen"
    assert played >= to_come + 4, "its bar can't be seen"

    tab.run("play(24).then(() => untilShown('.album'))")
    look(tab)
    no_stars = tab.run("inkOf('.rating')")

    tab.run("click('Show me').then(() => click('Start again'))")
    look(tab)
    assert tab.run("inkAcrossTrack(0.05)") >= to_come + 2, "the teacher's hold can't be seen"

    tab.run("click('Start the song').then(() => play(0.5))")
    tab.run("space('keydown'); play(3)")
    tab.run("space('keyup'); play(7.5).then(() => untilShown('.album'))")
    look(tab)
    assert tab.run("inkOf('.rating')") >= no_stars * 1.5, "three stars look like none"


def monday_in_a_dark_theme(open_tab):
    play_monday(open_tab, "dark")


def monday_in_a_light_theme(open_tab):
    play_monday(open_tab, "light")


def check_every_star(open_tab, scheme):
    open_tab().run(f"localStorage['eclipse-records'] = '{RECORDS}'")
    tab = open_in_theme(open_tab, scheme, scale=2)

    # Each step leads to a screen that has this many solid stars and hollow ones.
    for step, solid, hollow in [
        ("click('Tue')", 9, 9),
        ("click('Start the song').then(() => play(17))", 8, 10),
        ("click('Tour').then(() => click('All shows')).then(() => untilShown('.picker'))", 6, 294),
        ("click('show-3').then(() => click('All shows')).then(() => untilShown('.picker'))", 6, 294),
        ("click('show-1').then(() => click('Start the song')).then(() => play(6))", 6, 12),
        ("click('Curtain').then(() => untilShown('.album'))", 6, 12),
        ("click('Show me').then(stopTimers).then(() => play(11))", 12, 9),
    ]:
        tab.run(step)
        look(tab)
        stars = tab.run("starsInView()")
        wrong = [star for star in stars if star["seen"] != star["wanted"]]
        assert not wrong, f"after {step}, {len(wrong)} stars are wrong, such as {wrong[0]}"
        shapes = [star["seen"] for star in stars]
        assert (shapes.count("solid"), shapes.count("hollow")) == (solid, hollow), step


def only_earned_stars_are_solid_in_a_dark_theme(open_tab):
    check_every_star(open_tab, "dark")


def only_earned_stars_are_solid_in_a_light_theme(open_tab):
    check_every_star(open_tab, "light")


TESTS = [
    monday_in_a_dark_theme,
    monday_in_a_light_theme,
    only_earned_stars_are_solid_in_a_dark_theme,
    only_earned_stars_are_solid_in_a_light_theme,
]

run_tests(TESTS, "song_clock.js", "eye.js")
