# Reviews

## 2027-01-09, of 9582204

No fault was found in the rules about matter, planets, what's yours or chilling. Two small bugs pour gas that the viewer didn't ask for, which can't be taken back. Both break README.md's rule that "a tool is used only by a press or a key that the viewer meant for the galaxy".

### Bugs

Both were seen in Chromium, on the page that `stet run` serves, opened paused with Pour chosen.

**1. A double click on a button that then goes away also uses the tool.**
- Input: at 1440 by 900, press 5, open Help, and double-click "Back to the galaxy", with 0.12 seconds between the clicks.
- Right answer: the help closes and Suns poured stays 0, as it does after one click. Both clicks were meant for the button.
- What it did: Suns poured read 108,023,319.
- Start over's menu does the same wherever an item lies over the galaxy. At 1440 by 900, press = twice and double-click "An empty sky" at (1287, 828): the new sky isn't empty, but has 26,997,350 suns. On a touch screen of 390 by 664, with no zoom, a double tap on "A grown spiral" poured 125,369,812.

**2. The pouring goes on after the left button is released, if the right one is down.**
- Input: at 1440 by 900, press 5 and then =. Hold the left button at (700, 300) for 0.7 seconds, press the right button, and release the left. This can happen in going straight from pouring to looking around.
- Right answer: nothing more is poured. Only the right button is down, and the help says that it looks around.
- What it did: Suns poured rose from about 117 million to 513 million in the next 3.6 seconds, and stopped only when the right button was released. Dragging with the right button in that time pours too.

### For the owner to decide

README.md already tells of the first three. The counts are of places spread evenly over the first galaxy.

1. **Should a slow click on a ready cloud also chill a cell?** The ticket says that a tap that finds a ready cell chills nothing. But a click of over 0.12 seconds lights the ready cells as a hold, and its release is then a tap that finds none. At 800 by 608, paused, click Spark at (480, 304). A click of 0.09 seconds leaves 3,790,409,138 Stars, and one of 0.16 seconds leaves 3,790,824,523. Of 474 places with a ready cell, 448 get that extra birth. A viewer would call both clicks taps, so this is the likeliest of all these to be met.
2. **Should a tap near the rim still light nothing?** A cell with under a million suns is chilled with no birth, as the spec requires, so Spark can still seem broken there. Beyond ring 60, 121 of 262 taps lit nothing, and 155 at eight times the size. Inside it, all 338 lit a cell.
3. **Should the probe speak of the cell that a tap would chill?** At eight times the size, 540 of 735 chilled clouds weren't the cell under the pointer. And 12 made planets though the probe gave their ash as under 1%. None failed to make planets that it had promised.
4. **Should Enter tap where the mouse points, after a click on Spark?** Click Spark, point at (560, 244) and press Enter, as the ticket's case 6 could be read. Nothing happens, since the button still has the focus. The test of that case gives the galaxy the focus first.
5. **Should a press on the ledger reach the galaxy behind it?** At four times the size, where the ledger is a dark panel, a click on its figures poured 26,963,511 suns.
6. **Should a slow pinch pour?** A second finger that lands 0.2 seconds after the first leaves 16 million suns. At 0.08 seconds it leaves none.
7. **Should the keys' aim stay in a window that shrinks?** At 1400 by 900, press = twice and the right arrow 50 times, and shrink the window to 800 by 608. Enter then pours 27 million suns out of sight.

### What was tried, and held

- The proved rules, in the page itself. Sixty taps of both tools and 20 seconds of play gave the same figures as the rules do outside the page. In 2,478 random clicks, drags, keys and turns of the wheel, the ledger always added up and nothing panicked.
- The rules alone, for 108 billion years at twice the spin, after a ten-minute pour on the core. All five views of a four-minute pour on one place.
- The help's advice to pour near the edge, which made planets at rings 60, 70 and 76.
- Enter on a zoom button until it's disabled, keys typed in the help and the menu, Caps Lock, digits that need Shift, the help opened during a hold, a release over a button, a drag off the spin's slider, and two fingers that meet.
- The panels and the help on touch screens of 320 by 568, 568 by 320 and 768 by 530.

There was no real GPU or phone, and no browser but Chromium. Where timing mattered, the GPU's drawing was skipped so that the page ran at 60 frames a second.
