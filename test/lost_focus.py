#!/usr/bin/env -S python3 -B
"""The window loses the focus during a press."""
from chromium import open_galaxy


def the_pouring_ends_with_the_focus_and_the_next_click_is_a_tap():
    with open_galaxy(800, 608) as tab:
        tab.point_at(480, 304)
        tab.button_down("left")
        tab.wait(1)
        tab.ask("window.dispatchEvent(new Event('blur'))")
        poured = tab.suns_poured()
        assert poured > 0

        tab.wait(2)
        assert tab.suns_poured() == poured, (poured, tab.suns_poured())
        tab.button_up("left")
        assert tab.suns_poured() == poured, (poured, tab.suns_poured())

        tab.button_down("left")
        tab.button_up("left")
        assert tab.suns_poured() - poured == 107_989_709, (poured, tab.suns_poured())


the_pouring_ends_with_the_focus_and_the_next_click_is_a_tap()
