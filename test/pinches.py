#!/usr/bin/env -S python3 -B
"""No pinch magnifies the page."""
from chromium import open_galaxy


def magnification(tab):
    return tab.ask_when_settled("visualViewport.scale")


def spread(tab, left, right):
    tab.slide([left, right], [(left[0] - 60, left[1]), (right[0] + 60, right[1])])


def a_pinch_on_two_buttons_does_nothing_and_one_on_the_galaxy_zooms_it():
    with open_galaxy(390, 664, has_touch_screen=True) as tab:
        parts = [".readout", ".toolbar", "[aria-label=Help]"]
        boxes = [tab.box(part) for part in parts]
        spark = tab.middle_of(".segmented button:last-child")
        for fingers in [((105, 77), (206, 77)), (spark, tab.middle_of("[aria-label=Conditions]"))]:
            spread(tab, *fingers)
            assert magnification(tab) == 1, (fingers, magnification(tab))
            assert [tab.box(part) for part in parts] == boxes and not tab.is_zoomed_in()

        spread(tab, (160, 330), (230, 330))
        assert tab.is_zoomed_in() and magnification(tab) == 1 and tab.suns_poured() == 0


a_pinch_on_two_buttons_does_nothing_and_one_on_the_galaxy_zooms_it()
