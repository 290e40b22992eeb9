# Ashes of the Galaxy

A spiral galaxy in the browser, written in Stet and drawn by WebGPU. It's 19,200 cells in 80 rings that turn at different rates. Cold clouds collapse into stars, the giants among them explode and squeeze the clouds next door, and the rotation stretches each chain of births into a ragged arm. Dying stars leave oxygen, carbon and iron in the gas, and stars that are born with enough of that ash have planets. They begin in the core, and spread outward over some minutes.

- **Pour** fresh gas by tapping or holding, or **spark** a cold cloud by tapping or dragging across it. Where no cloud is ready, a tap of Spark chills a hot one and lights it. A heavy cloud burns through one generation of stars after another, and makes an island of planets in a minute or so.
- **Switch views** between starlight, gas, ash, planets and what's yours, and point at a cell to read what it holds. A small window has no room for that probe.
- **Follow your gas** in the Yours view. It's blue while it's fresh, gold while it's in stars, and pink once a star has thrown it out, over a gray galaxy.
- **Zoom** by the wheel or a pinch. The camera then rides along with the rings, and close up you can see supernovas' shells, and worlds in their orbits.
- **Experiment.** Pause or fast forward, change the spin, cut off the gas that drifts in, or start over from unlit gas or an empty sky. `?` lists the keys.
- **With only a keyboard,** Tab to the galaxy. The arrows aim the tool and the probe, Enter taps, and Shift with an arrow looks around.

The galaxy opens paused for anyone whose device asks for less motion.

    stet run      # serves it at http://127.0.0.1:8080
    stet prove    # proves the claims
    stet test     # runs the tests, some of them in Chromium
    stet test --scripts    # and the scripts in test/, which need Python

## Its rules

These must always hold, along with the spec's rules about matter:
- A star that was born with planets keeps them until it dies, and one that was born without never gets any. With planets is in suns of stars, and falls only by the mass that those very stars lose. The ledger, the probe and the Planets view all go by that count.
- A tool is used only by a press or a key that the viewer meant for the galaxy, and only until that press ends.
- No pinch leaves the controls out of reach.
- Your gas, stars and remnants always add up exactly to the suns that you poured.
- A part is never more than its whole. No cell has more gas, stars, remnants or stars with planets of yours than it has in all, and neither Reborn nor your With planets exceeds your Stars.
- Following your gas changes nothing that happens in the galaxy.
- Chilling only turns hot gas cold. It neither makes nor loses any gas, any ash or anything of yours, and supplies nothing.
- One press chills one cell at most, and never both lights a ready cell and chills.

These say which presses are meant for the galaxy, and when they end:
- After a click or tap on a button or menu item that then goes away, a press that begins within half a second and 30 pixels of that release uses no tool, however long it's held. So a double click on one neither pours nor sparks.
- A finger uses no tool once a second is down anywhere on the page, whichever landed or lifts first. What it had poured alone stays. A pinch with one finger on a button does nothing: it takes two on the galaxy to zoom. Fingers that were down when the tab was hidden no longer count.
- Releasing the left button ends its press, whichever other button is down. If one is, there's no tap, and dragging on with it looks around.

A tap of Spark chills only when no cell in its circle is ready. These say what it does then:
- It picks the cell in the circle with the most gas, hot and cold together, and of equals the one nearest the tap. It passes over cells where giants are burning and cells with no gas, and does nothing if that leaves none.
- All of that cell's hot gas turns cold, with its ash. What's yours stays yours, fresh or used as it was.
- The cell then has a birth at once, even while paused. Its size, its planets and Reborn go by the chilled cloud, and its giants are like any others.
- A cell with under a million suns of gas in all is chilled, but has no birth, since the spec lets stars form only where there's enough cold gas.
- Enter and T are taps too. Holding or dragging chills nothing, but its release is a tap if the press never moved or took under half a second.
- A press that lights any ready cell, while it's held or along its way, chills nothing. Its release still lights whatever is ready there.

These say what's yours:
- Every sun that Pour supplies is yours, wherever it's blown and whatever it becomes, until you start over. The starting gas and the gas that drifts in are not, and Spark makes nothing yours.
- It's well mixed. When some of a cell's cold gas, hot gas, or stars of one age moves on, it takes the same share of yours. That's exact if all or none of it is yours, and otherwise within a few suns at each step.
- Your gas is fresh until a star throws it out, by exploding or by shedding, and used from then on. Gas that an explosion only heats stays as it was.
- Reborn is how much of your matter in living stars, giants included, was already used when they were born.
- Your With planets is how much of your matter is in stars that have planets. It rises only at a birth, and falls only by what those very stars lose.
- In the Yours view, the ledger and its bar are yours in place of the galaxy's. In every view, the probe's Yours is all of that cell's suns that are yours, remnants included.

These are by design:
- Planets go by the ash of the cold cloud. Hot gas doesn't count until it has cooled or been chilled, so the probe and the Planets view don't foretell the planets of a cloud that a tap chills.
- A galaxy isn't saved, and Start over doesn't ask first.
- The Gas and Planets views are soft. The probe is the exact reading.
- No pinch magnifies the page, by fingers or on a trackpad, even in the help. Nor does the wheel with Ctrl, which is how a trackpad's pinch arrives. The browser's own zoom is left to its keys and its menu.
- Small windows, up to 760 pixels wide or 520 high, have no probe.
- Down to 320 by 568, all five views and every figure show, and each figure is on the line with its name.
- Each way to start over sets "Gas drifts in": off for an empty sky, and on for the other two.
- The probe speaks only of the cell under the pointer, so it can say "Too hot to form stars yet." after a tap that lit another. Spark's hint says "a cold cloud", though a tap can light a hot one.
- The questions in REVIEWS.md that these rules don't answer are settled with no change.

It's a known limit that in some short windows, such as 844 by 390, the help opens scrolled down.

Matter is counted in whole suns, so the last few hundred suns of a cell's stars never die, and keep any planets that they have. Only the methods in disc.stet can change the cells, so the rules about matter hold whatever the rest of the program does, and whenever it does it.

**Proved about matter**
- Gas, stars and remnants always add up to the mass supplied, and so do the four figures that are worked out for the ledger. Only adding fresh hydrogen changes that total.
- A cell never gains stars unless it has a million suns of cold gas. Whenever a birth is tried, it happens if the cell has that much and no living giants, and otherwise doesn't.
- Outside a birth, stars only grow older, so none forms out of what others throw off. Remnants come only from stars, and last forever.
- A birth sets aside the same share of every element in the cloud, from a tenth to two fifths, rounded down to whole suns. The new stars get exactly that, and the cloud loses exactly that.
- New stars, apart from giants, get planets if at least a hundredth of their cold cloud was ash, and otherwise get none. Their own ash is on the same side of a hundredth, give or take three suns of rounding.
- Only a birth makes planets, and only aging takes them away. A cell's With planets never exceeds its Stars.
- A star keeps its planets for life, and one that's born without never gets any. The count is exact where all of a cell's stars but its giants have planets, or none do. In a mixed cell, those with planets age at the same rates as the others, give or take a few suns each time.
- The galaxy never loses any oxygen, carbon or iron, so none turns into another. Only explosions make oxygen, only aging makes carbon and iron, and a cell with no stars makes none of them.
- When hot gas is blown from one cell to another, the same share of every element leaves, just that arrives, and nothing else changes.

**Proved about what's yours**
- Your gas, stars and remnants always add up to the suns that you poured, and so do the figures that are worked out for your ledger. All that a tap or a hold supplies is yours, and nothing else is. Every new world begins with nothing of yours.
- No cell has more stars with planets of yours than it has in all. Neither Reborn nor your With planets exceeds your Stars, in a cell or in the galaxy.
- Taking a share of some gas, stars or remnants never leaves more of yours than there is in all. At every other change, that's checked as the page runs.
- Whenever a share is taken from some gas or stars, it has the same share of yours, fresh and used. That's exact if all or none of it is yours, and otherwise within four suns. The same holds of what a birth adds to your Stars and to Reborn, and of what a blast delivers.
- All that your stars throw out is used. Gas that's only heated or cooled stays fresh or used, as it was.
- Your Stars, Reborn and your With planets rise only at a birth. Reborn then rises by exactly the used gas that the cloud lost, and your new stars have planets exactly when the others born with them do.
- Your stars with planets age at the same rates as any others, give or take a few suns. Your With planets falls by no more than your Stars do, nor than the cell's With planets does.
- Whatever happens to a cell, its matter and its planets end up just as they would have if nothing in it were yours. That the same births and explosions then happen across the galaxy is only tested.

**Proved about time and the tools**
- A spark supplies nothing, and nor does any time that passes with the infall off. An empty sky begins with nothing.
- All giants explode on time, 8 to 17 million years after their birth, whatever the tools do.
- The list of neighbors that a blast goes to has no cell twice.
- A finger's press of a tool ends once a second finger has been counted, and no finger can begin one then. Counting them is only tested.
- Every change to the cells is marked, so that the picture can tell when to catch up.

**Proved about chilling**
- Chilling a cell moves all of its hot gas into its cold gas: each element, what's yours and what's used. Nothing else changes, in that cell or any other, and nothing is supplied.
- A tap of Spark leaves every cell with just as much matter, ash and matter of yours as it had.
- If a cell in its circle is ready, a tap chills nothing. Otherwise it changes one cell at most.
- A tap chills only a cell in its circle that has no giants, and of those the one with the most gas. That cell has a birth if it has at least a million suns, and otherwise has none. The search for it picks the nearest of equals.
- A tap that may chill always brings a birth if its circle has a cell with a million suns of gas and no giants. That a thinner cloud is still chilled is only tested.
- Pour chills nothing, and nor does Spark while it's held down.
- A press is marked just when it's held on a ready cell with Spark. The tap of a marked press chills nothing, and still brings a birth if a cell in its circle is ready.

In these rules a tap is the moment of release, and not the whole click. These are only tested: which presses are taps, that each reaches the galaxy as its holds and then one tap at most, that the tap of an unmarked press may chill, and that the circle has all the cells within reach.

**Proved about what the viewer is told**
- The probe says "Ready to spark" exactly when the cell can form stars with no chilling.
- The probe's ash reads under 1% exactly when a birth with no chilling would make no planets.
- The Gas view is given the right answer to whether each cell is ready, and the Planets view to whether its cold gas has enough ash. The picture then blurs those answers, as described below.

**Where the proofs stop**
- The proofs hold for as long as the page runs, and don't say that it can't stop. Any one amount is limited to 10^15 suns, which is checked as it runs. Going over that, or near it with a cloud's ash, would stop the page with an error.
- The rules about planets and what's yours are proved cell by cell. In the ledger, it's proved that your Gas, Stars and Remnants add up to Suns poured, and that With planets and Reborn never exceed Stars. That each of those five is the right total over the cells is only tested.
- The proofs end at the values that are handed to the page and the GPU. No proof covers the markup, the shaders, or what the buttons and the pointer ask the world to do.

**Only tested**
- When and where things happen: that every cell ages and gets its infall, that blasts carry the right share of gas to the right neighbors and set off births, that rotation stretches a burst into an arm, and that the galaxy keeps forming stars and its planets spread outward.
- How much gas Pour supplies, how much ash each kind of star makes, how fast gas cools, and what the rates of aging are.
- That the pointer's gas, sparks and probe go to the cells under it, all along a drag, and that a splash stays with its cell. A press of under half a second is a tap even if it moves.
- That a tap chills by a mouse, a finger, Enter or T, and by the release of a still hold, and that a slow drag doesn't. That no whole press both lights a ready cell and chills, whatever its path and timing. What taps do to the cells is also compared with a slow model.
- That a press ends when the tab is hidden, whether it's using a tool or moving the camera. What it has poured stays, and neither it nor a later release is a tap.
- That a press on the galaxy that closes a menu or a panel does nothing else, however long it's held and wherever it's dragged, and nor does a finger that joins it. No press is lost if the panel was closed in another way.
- That a press uses no tool just after a click on a button that went away, and that later or farther presses do.
- That a second finger on any button stops the first, in each order of landing and lifting.
- That a press ends with the left button, in any order of pressing and releasing the mouse's three.
- That no pinch magnifies the page, wherever it begins, and that one finger still scrolls the help and moves the spin's slider.
- That the camera can't lose the galaxy, and that the galaxy outlives a hidden tab and a lost GPU.
- The controls: the infall's switch, the spin, the three ways to start over, and the keys.
- The figures, the ledger's bar, the legends and the probe's words, which site/src/app.tests reads from the page.
- Your figures over a cell's whole history, against a model that has no rounding. That they're the ones that the Yours view and the probe show, and that they outlive a hidden tab and a lost GPU.
- That the five views and every figure show in windows of every shape, down to 320 by 568, with a mouse or a touch screen. Each figure is whole, on the line with its name, and clear of the others and the buttons.
- All that's drawn. clouds.tests and patches.tests follow a cell to its color and its stars on the CPU. app.tests opens the page on a GPU that's drawn in software, and looks in the picture for each kind of thing, and on both sides of each view's threshold.

It hasn't been run on a real GPU, so its frame rate there is unknown. Fingers and trackpads have only been emulated, in Chromium. Following your gas was timed by hand in Chromium: the rules take about 1.2 times as long to grow the first galaxy, and 1.5 times as long to run one with your gas in every cell. A press also ends when the window loses the focus, which the tests' browser can't bring about.

The probe is exact for its cell, but the picture blurs each cell into its neighbors. The Gas view brightens between 0.9 and 1.1 million suns of cold gas, and is pink where giants are holding the cloud up. The Planets view's border covers 0.95% to 1.05% ash in the cold gas. Those figures are of the blur, so a cell that's very unlike its neighbors takes their color. In an older galaxy, that puts one or two in a hundred of the cells that can be sparked on the wrong side of the Planets border, mostly with 0.8% to 1.2% ash, and less at the edge of a fresh pour.

The cells are the only state. The wisps in the clouds, the single stars and the little planetary systems are drawn from what the cells hold, but are not themselves simulated. The colors of ash are exaggerated: each element is compared with its mean over the galaxy. The Yours view exaggerates thin gas, and marbles its three colors where a cell has more than one. Your remnants give no light, so only the ledger and the probe show them.

## The code

It's all in site/src. The scripts in test/ drive the built page in Chromium, for what a page test can't do or see.

| Part | Files |
|-|-|
| The rules, in whole numbers | matter, cell, disc |
| Where and when things happen | rings, galaxy, world, tools, camera |
| The picture | scene draws it, from patches, maps, clouds, wisps, stars, flares, planets, splashes, guides and sky, with stage, spots and film to help |
| The page | app, session, pointer, hand, lens, controls, views, readout, probe, help |

The page uses Stet's look, icons, tabs, menus, tooltips, dialog, shortcuts, gestures and zoom buttons. It leaves out two parts that might have fit. `Zoomable` enlarges a finished picture and takes every drag, but here a drag pours gas and the galaxy is drawn afresh at each scale. extra/data_table is for rows to sort and filter, and the ledger is a few fixed figures.
