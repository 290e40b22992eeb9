# Ashes of the Galaxy

This is a spiral galaxy to play with in a browser, and it shows how stars are built from gas that earlier stars have used. You pour in gas, spark it into stars, and watch for planets to come of their ash. It's written in Stet and drawn by WebGPU.

The galaxy is 19,200 cells in 80 rings that turn at different rates. Cold clouds collapse into stars, and the giants among them explode and squeeze the clouds next door. The rotation stretches each chain of births into a ragged arm. Dying stars leave oxygen, carbon and iron in the gas, which together are called ash.

## Running it

Run `stet run`, and open http://127.0.0.1:8080 in a browser that has WebGPU. Press `?` there for a list of the keys.

To check the program, run `stet prove` and `stet test --scripts`. The tests need Chromium and Python.

## An example: from a cloud to its planets

1. Press P to pause the galaxy, unless it's paused already.
2. Click Start over, which is the curled arrow at the lower right, and choose "An empty sky".
3. Hold the mouse's button down for five seconds, halfway from the center to the rim. The ledger, which is the panel of figures, shows over a billion suns of Gas.
4. Press S to choose Spark, and click the cloud. Part of it becomes Stars, but With planets is 0, since new gas has no ash.
5. Press 4 for the Planets view, F for fast forward, and P to play. The cloud burns through one generation of stars after another, and stretches into an arc.
6. After ten seconds, With planets is over a hundred million suns. The bright points in the green gas are those stars. Scroll over one to zoom in on its worlds.

## The rules, and how each is checked

A proved rule holds for every input, and a tested one has been tried on examples. The rules in bold must always hold, whatever else is changed.

### Matter and planets

Matter is counted in whole suns. Only the methods in disc.stet can change the cells, so what's proved here holds whatever the rest of the program does.

These are proved:
- **Gas, stars and remnants always add up to the mass supplied.** Only new hydrogen changes that total. An empty sky begins with none, and neither a spark nor time with "Gas drifts in" off supplies any.
- **Stars form only in a cell with a million suns of cold gas.** Such a cell is *ready* unless giants are burning in it, and a birth that's tried happens just if the cell is ready.
- **New stars get exactly what their cloud loses, which is the same share of every element.** The share is from a tenth to two fifths, rounded down to whole suns.
- Outside a birth, stars only grow older. Remnants come only from stars, and last forever.
- Giants explode 8 to 17 million years after their birth, whatever the tools do.
- New stars, apart from giants, have planets just if a hundredth of their cold cloud was ash. Their own ash is on the same side of a hundredth, give or take three suns.
- **A star that's born with planets keeps them until it dies, and one that's born without never gets any.** With planets counts the suns of those stars in the ledger, the probe and the Planets view alike. It never exceeds Stars, and falls only by what they lose as they age. It's exact where all of a cell's stars but its giants have planets, or none do. In a mixed cell it may be off by a few suns at each aging.
- The galaxy never loses any oxygen, carbon or iron. Only explosions make oxygen, only aging makes carbon and iron, and a cell with no stars makes none of them.
- A blast blows the same share of every element out of a cell's hot gas. Just that arrives next door, and nothing else changes. Its list of neighbors has no cell twice.

These are only tested:
- Every cell ages and gets the gas that drifts in. Blasts carry the right share to the right neighbors, and set off births.
- Arms form, the galaxy keeps making stars, and planets begin in the core and spread outward over some minutes.
- The amounts are right: the gas that Pour supplies, the ash that each kind of star makes, and the rates of cooling and aging.

### What's yours

Every sun that Pour supplies is yours, wherever it goes and whatever it becomes, until you start over. Nothing else is. Your gas is *fresh* until a star throws it out, by exploding or by shedding, and *used* from then on. Heating and cooling don't change that. Reborn is how much of your matter in living stars, giants included, was already used when they were born.

Those rules are proved, and so are these:
- **Your gas, stars and remnants always add up exactly to the suns that you poured.**
- **A part is never more than its whole.** No cell has more stars with planets of yours than it has in all, and neither Reborn nor your With planets exceeds your Stars. For a cell's gas, stars and remnants, this is proved when a share is taken, and checked as the page runs at every other change.
- What's yours is well mixed. Gas or stars that move on take the same share of yours, fresh and used. That's exact if all or none is yours, and otherwise within four suns.
- Your Stars, Reborn and your With planets rise only at a birth, where your stars get planets just if the others do. They then age at the same rates as the others, give or take a few suns. Your With planets falls by no more than your Stars do, or than the cell's With planets does.
- **Following your gas changes nothing that happens in the galaxy.** This is proved of each change to a cell. That the same births and explosions then happen across the galaxy is only tested.

Your figures over a cell's whole history are only tested, against a model that has no rounding.

### Sparking and chilling

Spark lights the ready cells in its circle at once, even while the galaxy is paused. If none is ready, a tap of it *chills* one cell, which turns all of that cell's hot gas cold.

These are proved:
- **Chilling does nothing else. It neither makes nor loses any gas, ash or anything of yours, and supplies nothing.**
- Only a tap of Spark chills, and only if nothing in its circle is ready. It then changes one cell at most.
- Of the cells in its circle that have no giants, it chills the one with the most gas, hot and cold together. The search for that cell picks the nearest of equals, and none if they have no gas.
- The chilled cell has a birth like any other if it holds a million suns, and otherwise has none. So a tap that may chill always brings a birth if its circle has such a cell.
- A press that has lit a cell while it was held is remembered, and its tap may not chill. That tap still lights what's ready.

These are only tested:
- **One press chills one cell at most, and never both lights a ready cell and chills.** The proofs cover each hold and each tap, but not how a press is divided into them, or that any other press's tap may chill.
- The circle has all the cells within reach, and a cloud that's too thin for a birth is still chilled. Near the rim, a tap often lights nothing for that reason.

### Presses and keys

It's proved that a finger has no tool once a second has been counted. Counting them is only tested, as is the rest of this section.

- **A tool is used only by a press or a key that was meant for the galaxy, and only until that press ends.**
- A press uses its tool on the cells under the pointer, while it's held and all along a drag, and its splash stays with those cells. Its release is a *tap* if it never moved or took under half a second. The ledger doesn't stop a press, which reaches the galaxy behind it.
- A press that closes a menu or a panel does nothing else, and nor does a finger that joins it.
- After a click on a button or menu item that then goes away, a press that begins within half a second and 30 pixels uses no tool.
- The second finger may be anywhere on the page, and may land or lift first. What the first had poured alone stays.
- Releasing the left button ends its press. If another button is still down, there's no tap, and dragging on looks around.
- A press ends with no tap when the tab is hidden or the window loses the focus. What it had poured stays, and fingers that were down no longer count.
- The wheel or two fingers on the galaxy zoom it, and the right button or two fingers look around. Close up, the tools are finer and the camera rides along with the rings. It can't lose the galaxy.
- **No pinch leaves the controls out of reach.** Neither a pinch nor the wheel with Ctrl magnifies the page, even in the help, so the browser's own zoom is left to its keys and its menu. A pinch with one finger on a button does nothing. One finger still scrolls the help and moves the spin's slider.
- After you Tab to the galaxy, the arrows aim, Shift with an arrow looks around, and Enter taps. Enter taps once however long it's held, but T taps somewhere at random on every repeat. These keys and the shortcuts do nothing while Ctrl, Alt or Meta is held.

### The controls

These are only tested:
- The galaxy opens paused if your device asks for less motion. Fast forward leaves a paused galaxy paused.
- Conditions sets the spin of the rings, and whether gas drifts in.
- Start over doesn't ask first. It turns "Gas drifts in" off for an empty sky, and on for unlit gas or a grown spiral. It keeps the pause, the speed, the spin, the view, the tool and the zoom.
- The galaxy outlives a hidden tab and a lost GPU, but it isn't saved.

### What you're shown

There are five views, of starlight, gas, ash, planets and what's yours. The Yours view shows your fresh gas in blue, your stars in gold and your used gas in pink, over a gray galaxy. There, the ledger and its bar are yours in place of the galaxy's. The *probe* reads the cell under the pointer, and in every view its Yours is all of that cell's suns that are yours, remnants included.

These are proved:
- Each figure that's worked out for either ledger is the right total over the cells.
- The probe says "Ready to spark" just when its cell is ready. Its ash reads under 1% just when a birth with no chilling would make no planets.
- The Gas and Planets views are given those same two answers for each cell.
- The picture can always tell when the cells have changed.

These are only tested:
- The page shows the right figures, bar, legends and words.
- Down to 320 by 568, with a mouse or a touch screen, all five views and every figure show. Each figure is whole, on the line with its name, and clear of all else. Windows up to 760 pixels wide or 520 high have no probe.
- The right things are drawn. Tests follow a cell to its color, and look for each kind of thing in pictures from a GPU that's drawn in software.

## Known limits

- The proofs end at the values that are handed to the page and the GPU. None covers the markup, the shaders, or what the buttons and the pointer ask for.
- The proofs don't say that the page can't stop. It stops with an error if any one amount goes over 10^15 suns, or if a cloud's ash comes near that.
- The last few hundred suns of a cell's stars never die, and keep any planets that they have.
- The probe and the Planets view go by cold gas, so they don't foretell the planets of a cloud that a tap chills. The probe can say "Too hot to form stars yet." after a tap that lit another cell. Spark's hint says "a cold cloud", though a tap can light a hot one.
- The probe is exact, but the picture blurs each cell into its neighbors. The Gas view brightens between 0.9 and 1.1 million suns, and the Planets view's border covers 0.95% to 1.05% ash. In an older galaxy, one or two ready cells in a hundred are on the wrong side of that border, mostly with 0.8% to 1.2% ash, and less at the edge of a new pour.
- The wisps, the single stars and the little worlds are drawn from what the cells hold, and aren't simulated. The colors of ash are exaggerated, and so is thin gas in the Yours view. Your remnants give no light.
- On a touch screen, the probe shows only while a finger is down, and that finger uses the tool.
- After a click on a button, Enter presses that button until the galaxy has the focus again. The keys' aim can be left out of sight when the window shrinks. The letter keys need a Latin layout.
- In some short windows, such as 844 by 390, the help opens scrolled down. With forced colors, the legends and the bar lose theirs.
- It hasn't been run on a real GPU, so its frame rate there is unknown. Fingers, trackpads and the loss of the focus have only been emulated, in Chromium.
- Following your gas makes the rules take about 1.2 times as long to grow the first galaxy, and 1.5 times as long to run one with your gas in every cell.

## The code

The program is in site/src, and the page's tests are in site/src/page, by subject. The scripts in test/ drive the built page in Chromium, for what a page test can't do or see.

| Part | Files |
|-|-|
| The rules, in whole numbers | matter, disc, and cell with its parts hosts and cell_claims |
| Where and when things happen | rings, galaxy, world, tools, camera |
| The picture | scene draws it, from patches, maps, clouds, wisps, stars, flares, planets, splashes, guides and sky, with stage, spots and film to help |
| Presses and keys | pointer, intent, hand, keys |
| The rest of the page | app, session, lens, controls, views, readout, probe, help |

The page uses Stet's look, icons, tabs, menus, tooltips, dialog, shortcuts, gestures and zoom buttons. It leaves out two parts that might have fit. `Zoomable` enlarges a finished picture and takes every drag, but here a drag pours gas and the galaxy is drawn afresh at each scale. extra/data_table is for rows to sort and filter, and the ledger is a few fixed figures.
