# Reviews

## 2027-01-09, of 9582204

No fault was found in the rules about matter, planets, what's yours or chilling. Two small bugs pour gas that the viewer didn't ask for, which can't be taken back. Both break README.md's rule that "a tool is used only by a press or a key that the viewer meant for the galaxy".

### Bugs

Both were seen in Chromium, on the page that `stet run` serves, opened paused with Pour chosen.

**1. A double click on a button that then goes away also uses the tool.**
- Input: at 1440 by 900, press 5, open Help, and double-click "Back to the galaxy", with 0.12 seconds between the clicks.
- Right answer: the help closes and Suns poured stays 0, as it does after one click. Both clicks were meant for the button.
- What it did: Suns poured read 108,023,319.
- Start over's menu does the same wherever an item lies over the galaxy. At 1440 by 900, press = twice and double-click "An empty sky" at (1287, 828): the new sky isn't empty, but has 26,997,350 suns. On a touch screen of 390 by 664, with no zoom, a double tap on "A grown spiral" poured 125,369,812.

**2. The pouring goes on after the left button is released, if the right one is down.**
- Input: at 1440 by 900, press 5 and then =. Hold the left button at (700, 300) for 0.7 seconds, press the right button, and release the left. This can happen in going straight from pouring to looking around.
- Right answer: nothing more is poured. Only the right button is down, and the help says that it looks around.
- What it did: Suns poured rose from about 117 million to 513 million in the next 3.6 seconds, and stopped only when the right button was released. Dragging with the right button in that time pours too.

### For the owner to decide

README.md already tells of the first three. The counts are of places spread evenly over the first galaxy.

1. **Should a slow click on a ready cloud also chill a cell?** The ticket says that a tap that finds a ready cell chills nothing. But a click of over 0.12 seconds lights the ready cells as a hold, and its release is then a tap that finds none. At 800 by 608, paused, click Spark at (480, 304). A click of 0.09 seconds leaves 3,790,409,138 Stars, and one of 0.16 seconds leaves 3,790,824,523. Of 474 places with a ready cell, 448 get that extra birth. A viewer would call both clicks taps, so this is the likeliest of all these to be met.
2. **Should a tap near the rim still light nothing?** A cell with under a million suns is chilled with no birth, as the spec requires, so Spark can still seem broken there. Beyond ring 60, 121 of 262 taps lit nothing, and 155 at eight times the size. Inside it, all 338 lit a cell.
3. **Should the probe speak of the cell that a tap would chill?** At eight times the size, 540 of 735 chilled clouds weren't the cell under the pointer. And 12 made planets though the probe gave their ash as under 1%. None failed to make planets that it had promised.
4. **Should Enter tap where the mouse points, after a click on Spark?** Click Spark, point at (560, 244) and press Enter, as the ticket's case 6 could be read. Nothing happens, since the button still has the focus. The test of that case gives the galaxy the focus first.
5. **Should a press on the ledger reach the galaxy behind it?** At four times the size, where the ledger is a dark panel, a click on its figures poured 26,963,511 suns.
6. **Should a slow pinch pour?** A second finger that lands 0.2 seconds after the first leaves 16 million suns. At 0.08 seconds it leaves none.
7. **Should the keys' aim stay in a window that shrinks?** At 1400 by 900, press = twice and the right arrow 50 times, and shrink the window to 800 by 608. Enter then pours 27 million suns out of sight.

### What was tried, and held

- The proved rules, in the page itself. Sixty taps of both tools and 20 seconds of play gave the same figures as the rules do outside the page. In 2,478 random clicks, drags, keys and turns of the wheel, the ledger always added up and nothing panicked.
- The rules alone, for 108 billion years at twice the spin, after a ten-minute pour on the core. All five views of a four-minute pour on one place.
- The help's advice to pour near the edge, which made planets at rings 60, 70 and 76.
- Enter on a zoom button until it's disabled, keys typed in the help and the menu, Caps Lock, digits that need Shift, the help opened during a hold, a release over a button, a drag off the spin's slider, and two fingers that meet.
- The panels and the help on touch screens of 320 by 568, 568 by 320 and 768 by 530.

There was no real GPU or phone, and no browser but Chromium. Where timing mattered, the GPU's drawing was skipped so that the page ran at 60 frames a second.

## 2027-01-09, of 574303e

A second review of the same code, which looked where the first didn't. The two bugs above haven't been fixed. It found three more small ones, all on a phone, and no fault in the rules about matter, planets, what's yours or chilling.

### Bugs

All were seen in Chromium with an emulated touch screen, on the site that `stet build` makes, opened paused with Pour chosen.

**1. A pinch pours gas if one of its fingers lands on a button.**
- Input: at 390 by 664, choose Yours. Put two fingers down together, at (50, 630), which is on Pour, and at (180, 400). Spread the second to (280, 200) in 0.6 seconds, and lift both.
- Right answer: Suns poured stays 0. The help says to pinch to zoom, and README.md that a tool is used only by a press that the viewer meant for it. With the first finger 40 pixels higher, the same pinch zooms and pours nothing.
- What it did: it didn't zoom, and Suns poured read 97 million, which can't be taken back. A finger on Play or on a view's tab pours too. Unlike the slow pinch above, this happens however close together the fingers land.

**2. A pinch that begins on two buttons magnifies the whole page, and a pinch on the galaxy can't undo it.**
- Input: at 390 by 664, put fingers on the Gas and Planets tabs, at (105, 77) and (206, 77), and spread each by 60 pixels. Then pinch inward on the galaxy, or drag it with two fingers.
- Right answer: the ledger and the toolbar stay on the screen, or pinching back brings them back.
- What it did: the page stayed at 1.7 times its size, with the ledger, the toolbar and Help off the screen. Neither gesture moved it. Only another pinch with both fingers on the tabs made it smaller, and nothing tells the viewer so. A pinch that begins on the toolbar magnifies the page too.

**3. On a phone that's held sideways, the help opens at its end.**
- Input: at 844 by 390, or 932 by 430, tap Help.
- Right answer: it opens at its heading, as it does at 667 by 375.
- What it did: it opened scrolled to the bottom, and showed only the keyboard's shortcuts and "Back to the galaxy". The explanation and all six tips, with the one about chilling, were out of sight until the viewer scrolled up. At 1024 by 600, and with a mouse at 1280 by 540, it opens past the heading.

### For the owner to decide

1. **Should the Gas view be truer close up?** README.md says that it's soft. In two parts of the first galaxy at the closest zoom, 132 points of a grid were plainly the blue of "Ready to spark". At 18 of them the probe said "Too hot to form stars yet". A phone has no probe to check by.
2. **Should a tablet be able to read a cell without changing it?** At 1024 by 768, the probe shows only while a finger is down, and that finger uses the tool. A look of one second poured 318 million suns, and the probe went away at the release.
3. **Should the legends keep their colors in a high-contrast theme?** With forced colors, as Windows has, the galaxy keeps its colors. But every dot in all five legends, and the ledger's bar, takes the background's color, so the views have no key.
4. **Should holding T down keep tapping?** Each repeat of the key is a tap, so 30 of them poured 3.2 billion suns. Holding Enter taps once.
5. **Should Start over zoom out?** Choose "An empty sky" at the closest zoom, and the camera stays there. The dots that mark the rings can all be out of sight, and a tap pours 9 million suns in place of 108 million.
6. **Should the letter keys work on a keyboard that isn't Latin?** With a Russian layout, the T and S keys did nothing.

### What was tried, and held

- The page itself for 190 billion years, which is nearly nine hours at the usual speed. The ledger added up at each reading, nothing panicked, the heap stayed under 30 MB, and all five views were still drawn well.
- Sixty seeds each of "A grown spiral" and "Unlit gas", which all formed stars. The first galaxy for 7 billion years with little or no spin, and with no infall.
- A real crash of the GPU's process, and going to another page and back. The galaxy outlived both. After a second crash Chromium gave no GPU, and the page said so.
- Windows from 1 by 1 to 11,520 by 2,160, a frame that's hidden or has no size, and the ticket's case 6 at pixel ratios of 1.25, 2 and 3.
- A drag with the right button, the middle button, a pen, shortcuts with Ctrl, Alt or Meta, and a made-up loss of the focus during a hold. Clicks on a disabled zoom button and on a tooltip, and Enter after using each panel.
- Fast scribbling with both tools, which didn't slow the page, and twelve-digit figures at 320 by 568 and 568 by 320.

There was no real GPU or phone, and no browser but Chromium. The GPU's drawing was skipped except for pictures.
