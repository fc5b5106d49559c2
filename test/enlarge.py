#!/usr/bin/env python3
"""Measures enlarged snapshots in the built page, since a page test can't tell a size of type."""
from chromium import run_tests

# These go from a small phone to a large screen. keepsake.css changes its layout at 544 high.
WIDTHS = [320, 400, 559, 568, 640, 844, 1280, 1920]
HEIGHTS = [320, 390, 480, 543, 544, 568, 800, 1080]


def open_idle_album(open_tab, show):
    tab = open_tab()
    tab.set_media({"prefers-reduced-motion": "reduce"})
    for label in ["Tour", "All shows", f"show-{show}", "Start the song"]:
        tab.run(f"click('{label}')")
    tab.run("play(34).then(() => untilShown('.album'))")
    return tab


def check(tab, prints, windows):
    faults = []
    for width, height in windows:
        tab.resize(width, height)
        found = tab.run(f"faultsOfEnlarging('{prints}')")
        if found:
            faults.append(f"at {width} by {height}, {found[0]}")
    assert not faults, f"{len(faults)} windows are wrong: {'; '.join(faults[:3])}"


# A small audience has the album's largest prints, and a leaver has the most words.
def a_leavers_picture_is_enlarged_in_every_window(open_tab):
    windows = [(width, height) for width in WIDTHS for height in HEIGHTS if max(width, height) >= 568]
    check(open_idle_album(open_tab, 1), ".album li:has(.left-early)", windows)


def every_picture_of_a_full_house_fits_the_smallest_windows(open_tab):
    check(open_idle_album(open_tab, 97), ".album li", [(568, 320), (320, 568), (568, 544)])


TESTS = [
    a_leavers_picture_is_enlarged_in_every_window,
    every_picture_of_a_full_house_fits_the_smallest_windows,
]

run_tests(TESTS, "song_clock.js", "ruler.js")
