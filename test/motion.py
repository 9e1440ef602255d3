#!/usr/bin/env python3
"""Compares the built site's picture with and without "reduce motion", in Chromium.

A page test can't read the styles that the browser has worked out, and this can.
"""
import harness
from motion_driver import Browser


def expect(actual, expected, what):
    if actual != expected:
        raise AssertionError(f"{what}: {actual}, and not {expected}")


PLANT = ["Nursery", "Plant the Espalier"]
TIE = ["Upright shoot on A3, middle", "Tie slanting to the right"]


def the_espalier_is_solid_wood(browser):
    browser.open(is_reduced=True)
    browser.press(*PLANT)
    fills = browser.run("all('.wood').map(it => getComputedStyle(it).fill)")
    expect(fills.count("rgb(154, 123, 92)"), 36, "shoots in the color of old wood")


def nothing_swells_or_bends(browser):
    browser.open(is_reduced=True)
    browser.press(*PLANT, *TIE)
    expect(browser.run("takeAnimated()"), [], "animated")


def the_pulse_still_travels(browser):
    browser.open(is_reduced=True)
    browser.press("Play")
    places = set()
    while len(places) < 3:
        places.update(browser.run("frames().then(() => all('.pulse').map(it => it.getAttribute('transform')))"))


# Between them these draw young and old wood, each kind of dotted shoot, rings, shears, blossom and pears.
TOUR = [
    ["Let a season pass"] * 2,
    ["Slanting shoot on A3, 1 left", "Prune 3 shoots", "Upright shoot on D3, middle", "Notch level to the right"],
    ["Slanting shoot on A3, 1 right", "Tie level to the right"],
    ["Let a season pass", "Lengthen the motif", "Nashi"],
    ["Undo"] * 4,
    PLANT + TIE,
]


def the_picture_is_the_same_and_no_part_of_it_is_animated(browser):
    for width in [1280, 390]:
        usual = []
        browser.open(is_reduced=False, width=width)
        for labels in TOUR:
            browser.press(*labels)
            usual.append(browser.run("picture()"))
        expect("wood" in browser.run("takeAnimated()"), True, "without the setting, the wood is animated")

        browser.open(is_reduced=True, width=width)
        for labels, expected in zip(TOUR, usual):
            browser.press(*labels)
            for part, usual_part in zip(browser.run("picture()"), expected, strict=True):
                differences = set(part.split("\n")) ^ set(usual_part.split("\n"))
                expect(sorted(differences), [], f"after {labels}, what differs in {part[:30]}")
            expect(browser.run("takeAnimated()"), [], f"after {labels}, animated")


CASES = [
    the_espalier_is_solid_wood,
    nothing_swells_or_bends,
    the_pulse_still_travels,
    the_picture_is_the_same_and_no_part_of_it_is_animated,
]


def failure_of(case, address):
    with harness.chromium("--remote-debugging-pipe") as process:
        try:
            case(Browser(process, address))
        except AssertionError as failure:
            return str(failure)


def main():
    harness.limit_time()
    address = harness.serve()
    harness.report((case.__name__, failure_of(case, address)) for case in CASES)


main()
