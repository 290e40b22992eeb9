#!/usr/bin/env -S python3 -B
"""No pinch magnifies the page."""
from chromium import open_galaxy


def magnification(tab):
    return tab.ask_when_settled("visualViewport.scale")


def spread(tab, left, right):
    tab.slide([left, right], [(left[0] - 60, left[1]), (right[0] + 60, right[1])])


def a_pinch_on_two_buttons_does_nothing_and_one_on_the_galaxy_zooms_it():
    with open_galaxy(390, 664, has_touch_screen=True) as tab:
        parts = [".readout", ".toolbar", "[aria-label=Help]"]
        boxes = [tab.box(part) for part in parts]
        spark = tab.middle_of(".segmented button:last-child")
        for fingers in [((105, 77), (206, 77)), (spark, tab.middle_of("[aria-label=Conditions]"))]:
            spread(tab, *fingers)
            assert magnification(tab) == 1, (fingers, magnification(tab))
            assert [tab.box(part) for part in parts] == boxes and not tab.is_zoomed_in()

        spread(tab, (160, 330), (230, 330))
        assert tab.is_zoomed_in() and magnification(tab) == 1 and tab.suns_poured() == 0
        tab.slide([(160, 330)], [(160, 330)])
        assert tab.suns_poured() > 0


# Each panel's button, and what shows while it's open.
PANELS = {"Conditions": "[type=range]", "Start over": "[role=menu]", "Help": "dialog"}

# A place on each element that can be touched, whatever kind it is.
PLACES = """(() => {
  const places = new Map();
  for (let y = 10; y < innerHeight; y += 12) {
    for (let x = 10; x < innerWidth; x += 12) {
      const hit = document.elementFromPoint(x, y);
      places.set(hit.closest("button, .shortcuts") ?? hit, [x, y]);
    }
  }
  return [...places.values()];
})()"""


def open_panel(tab, label):
    if tab.text(PANELS[label]) is None:
        tab.ask(f"document.querySelector(`[aria-label='{label}']`).click()")
        tab.wait(0.1)

    assert tab.text(PANELS[label]) is not None, label


def pinch_by_fingers(tab, x, y):
    tab.slide([(x, y), (x - 2, y - 2)], [(x, y), tab.middle_of("canvas")])


def pinch_on_a_trackpad(tab, x, y):
    tab.call(
        "Input.synthesizePinchGesture",
        x=x, y=y, scaleFactor=1.5, relativeSpeed=4000, gestureSourceType="mouse",
    )


def no_pinch_magnifies_the_page_wherever_it_begins(pinch, width, height):
    with open_galaxy(width, height, has_touch_screen=pinch == pinch_by_fingers) as tab:
        tried = set()
        for panel in [None, *PANELS]:
            if panel:
                open_panel(tab, panel)

            for x, y in {tuple(place) for place in tab.ask(PLACES)} - tried:
                if panel:
                    open_panel(tab, panel)

                pinch(tab, x, y)
                assert magnification(tab) == 1, (pinch.__name__, panel, x, y, magnification(tab))
                tried.add((x, y))

            tab.press_key("Escape")
            tab.wait(0.1)

        assert len(tried) >= 25, tried


def one_finger_moves_the_slider_and_scrolls_the_help():
    with open_galaxy(390, 480, has_touch_screen=True) as tab:
        open_panel(tab, "Conditions")
        x, y = tab.middle_of("[type=range]")
        tab.slide([(x, y)], [(tab.box("[type=range]")["left"], y)])
        assert tab.ask("document.querySelector('[type=range]').value") == "0"
        tab.press_key("Escape")

        open_panel(tab, "Help")
        tab.ask_when_settled("document.querySelector('dialog').scrollTo(0, 0)")
        tab.slide([(195, 350)], [(195, 150)])
        assert tab.ask_when_settled("document.querySelector('dialog').scrollTop") > 30


a_pinch_on_two_buttons_does_nothing_and_one_on_the_galaxy_zooms_it()
one_finger_moves_the_slider_and_scrolls_the_help()
no_pinch_magnifies_the_page_wherever_it_begins(pinch_on_a_trackpad, 1024, 768)
no_pinch_magnifies_the_page_wherever_it_begins(pinch_by_fingers, 1024, 768)
no_pinch_magnifies_the_page_wherever_it_begins(pinch_by_fingers, 390, 664)
