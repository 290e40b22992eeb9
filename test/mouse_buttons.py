#!/usr/bin/env -S python3 -B
"""Two of the mouse's buttons at once."""
from chromium import open_galaxy


def the_pouring_ends_with_the_left_button_and_the_right_then_looks_around():
    with open_galaxy(1440, 900) as tab:
        tab.press_key("=")
        cell = tab.probe_at(700, 600)
        assert cell != tab.probe_at(800, 600)

        tab.point_at(700, 300)
        tab.button_down("left")
        tab.wait(0.7)
        tab.button_down("right")
        tab.button_up("left")
        poured = tab.suns_poured()
        assert poured > 0
        for seconds in [1, 3]:
            tab.wait(seconds)
            assert tab.suns_poured() == poured, (poured, tab.suns_poured())

        tab.point_at(800, 300)
        assert tab.suns_poured() == poured
        tab.button_up("right")
        assert tab.suns_poured() == poured and tab.probe_at(800, 600) == cell

        # At twice the size, a tap has half the area.
        tab.button_down("left")
        tab.button_up("left")
        assert 53_000_000 < tab.suns_poured() - poured < 55_000_000


the_pouring_ends_with_the_left_button_and_the_right_then_looks_around()
