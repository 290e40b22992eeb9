#!/usr/bin/env -S python3 -B
"""Two of the mouse's buttons at once."""
import itertools
from chromium import BUTTONS, open_galaxy


def the_pouring_ends_with_the_left_button_and_the_right_then_looks_around():
    with open_galaxy(1440, 900) as tab:
        tab.press_key("=")
        cell = tab.probe_at(700, 600)
        assert cell != tab.probe_at(800, 600)

        tab.point_at(700, 300)
        tab.button_down("left")
        tab.wait(0.7)
        tab.button_down("right")
        tab.button_up("left")
        poured = tab.suns_poured()
        assert poured > 0
        for seconds in [1, 3]:
            tab.wait(seconds)
            assert tab.suns_poured() == poured, (poured, tab.suns_poured())

        tab.point_at(800, 300)
        assert tab.suns_poured() == poured
        tab.button_up("right")
        assert tab.suns_poured() == poured and tab.probe_at(800, 600) == cell

        # At twice the size, a tap has half the area.
        tab.button_down("left")
        tab.button_up("left")
        assert 53_000_000 < tab.suns_poured() - poured < 55_000_000


def the_tool_is_used_just_from_a_lone_press_of_the_left_button_until_its_release():
    with open_galaxy(800, 608) as tab:
        tab.point_at(480, 304)
        poured, is_pressing = 0, False
        for changes in itertools.product(BUTTONS, repeat=4):
            # Each change presses a button or releases it. Then all that are down are released.
            still_down = [button for button in BUTTONS if changes.count(button) % 2]
            for step, button in enumerate([*changes, *still_down]):
                is_tap = is_pressing and button == "left" and tab.buttons == ["left"]
                if button == "left":
                    is_pressing = not tab.buttons

                if button in tab.buttons:
                    tab.button_up(button)
                else:
                    tab.button_down(button)

                # A frame of holding pours half as much as a tap.
                before, poured = poured, tab.suns_poured()
                expected = 108_000_000 if is_tap else 54_000_000 if is_pressing else 0
                assert abs(poured - before - expected) <= expected / 100, (changes, step)


the_pouring_ends_with_the_left_button_and_the_right_then_looks_around()
the_tool_is_used_just_from_a_lone_press_of_the_left_button_until_its_release()
