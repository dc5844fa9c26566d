# One Wrench for Everything

This is a puzzle in a web page, about making one shape do several jobs. An astronaut can take only one wrench outside, and the station's nuts come in many shapes. You overlay their outlines on a blank wrench, and cut the combined shape as one hole. Each nut is then twisted in it, until it jams or spins free. Grip them all for a star, and make the hole small for two more. There are eight jobs.

## Your first wrench

The page is written in Stet, and needs node 22.15 or later. Start it from this folder:

    stet run --watch

1. Open <http://127.0.0.1:8080/?wrench=handrail_0.0.0_0.0.0>. This is the first job, with the square nut in the middle of the hex.
2. Press **Cut and test**, and watch. The hex is gripped, but the square spins free.
3. Press **Back to the bench**, and then Shift+Down three times. That moves the square 3 mm toward a wall.
4. Press **Cut and test** again. Both nuts are gripped, and the opening of 259.8 mm² earns three stars. The square meets metal after 9.0° each way, with 12° allowed.

To move a nut, drag it or use the arrow keys. To turn it, use its knob, the wheel, or Q and E. The buttons by the blank do the same, and **How to play** lists the other keys. To reach a buried nut, pick it from the list or click the pile again. A wrench that works can be sent as a link, or saved as a life-size SVG.

## Words

- The **bench** is the screen where you lay the nuts out, and a **layout** is where they all are.
- The **opening** is the hole that a layout cuts.
- The **play** is how far a job lets a nut turn before it has to meet metal. A **jam** is where it does.
- The **show** is the animation after a cut, in which the nuts are tried one by one. It takes place in the **rig**, where a nut's **finding** says what happened to it.
- The **Gloves** switch turns on a harder test, with its own stars. A job's **wobble** is how far the wrench may then shift on a nut.
- A **best** is the smallest wrench that has gripped all of a job's nuts. The **logbook** keeps your bests and layouts in the browser.

## How far it can be trusted

It's proved, for every layout, that the hole is exactly the union of the outlines, that each verdict follows the rules, that the bench foretells it, and that entering a wrench in the logbook never costs a star. Measuring the area, the motion of a twist, and the page itself are only tested. The details come after the rules.

## The rules

SPEC.md gives the union, the grip and the one verdict for each nut. It left the rest open.

### Cutting and testing

- The opening is exactly the union of the placed outlines, once their corners are rounded to the micrometer.
- It can only be cut if it's one hole. Outlines that touch at only a point are separate holes, and an island of metal is refused, since it would float away.
- Every nut is always on the blank. In two jobs the bolts are down a shaft, and each center has to stay within 1 mm of the middle.
- Every cut gives each of the job's nuts one fresh test and one verdict: gripped, too loose, spins free or, in gloves, slips.
- A nut is gripped only if turning it about its own center meets metal within the play, both ways. A jam at exactly the play counts. Just touching a wall isn't meeting it, but any metal is, however shallow or brief. The outline that was cut is turned a tenth of a degree at a time, with its corners followed between the steps, and a jam's angle is rounded up to its step.
- In gloves, a nut that would be gripped slips instead if, at either end of its play, its outline can be shifted to where it meets no metal. A shift is whole tenths of a millimeter across and down, or none at all, and its straight length is at most the wobble. Only where it ends counts. The finding gives the way and the length of the shortest, to a hundredth, and clockwise wins a tie.

### Stars and the switch

- A wrench that grips every nut earns a star, and any other earns nothing. The other two stars go by the job's targets, and the area as it's shown, to a tenth of a square millimeter.
- Each job has separate targets, stars and bests with gloves and without, and neither best depends on the other once it's saved. A wrench that grips in gloves counts for both, and a plain one never earns a gloved star.
- Earned stars are solid and the rest hollow, in any colors. Gloved stars are blue, with four points.
- The tabs' stars, the gauge, the best, "Your best yet", the advice and the farewell follow the switch. The job's card shows the wobble while it's on.
- The switch starts off, and doesn't follow other tabs. The next visit has it as it was last set, in any tab, by hand or by a link. Switching returns to the bench, even during a show. It moves no nut, and leaves Undo and a link's layout alone.

### At the bench

- A white dot shows exactly where the test would find the selected nut's clockwise jam, if that's within the play, and a smaller red one its counterclockwise jam. Dashed outlines show the nut at each end of its play.
- In gloves, if there are both dots, the bench says whether the nut would slip. A solid red outline shows where to, at the end of its play. This and the dots follow every move, even during a drag or in a layout that can't be cut yet.
- A drag is one step for Undo, and so is a run of nudges to one nut.
- A click or a tap never changes a layout. It selects as a still one would, and only becomes a drag once a mouse has gone a quarter of a millimeter on the blank, or a finger or a pen has gone more than 8 pixels at any zoom. It's then a drag until it lifts, measured from where it landed.
- A press takes hold of the selected nut's knob, or else of a nut that covers the spot. One whose bolt is there comes first, then the selected one, then the smallest. A drag moves that nut. A first click selects it, or the next in the pile if it was selected already and wasn't taken by its knob.
- Clicks or taps on one spot, with nothing else done in between, go through every nut that covers it, from small to large, even on a bolt or a knob. A spot is the same if it's over the same nuts, and nearer than a drag would be.

### The show

- The show passes over a nut that the last cut gripped, that's still gripped, and whose center and angle are as they were then. Its verdict is listed as soon as the hole is clear. Every other nut is shown once, in the list's order, with no gaps, and under its number in the whole list. If there's no last cut, or no nut would be left, they're all shown.
- The last cut, whose verdicts the list keeps, counts whether or not it was watched to the end. Opening another job, switching Gloves or reloading forgets it and its verdicts.
- A wrench goes in the logbook as soon as it's cut, but no new star or "Your best yet" appears until the show is over. Any nut can then be picked for its marks and its finding.
- A ring with an arrowhead marks the clockwise jam, and a dot the counterclockwise one. A mark is green if it came within the play, and red if after. When a nut slips, the wrench slides off, the nut turns to the end of its play, and they stay there.

### Layouts and links

- Each job keeps one saved layout. Tabs that have the same job open follow each other, and a move in one clears Undo in the rest.
- A link's layout is kept apart from yours. You can move it, and cut it for its stars, but no move is saved, Undo stops at the link as it opened, and other tabs neither follow it nor disturb it. **Keep this layout** makes it yours, as a move that Undo takes back. **Back to my layout** puts it away, as does a reload or opening another job.
- A gloved wrench's link ends in `_gloves` and turns the switch on, and any other turns it off. A broken link leaves the switch alone, as does **Back to my layout**.

### The logbook

- While the browser can save, a best stays until a smaller one replaces it, whatever another tab does. Two tabs that save at once can overwrite each other's logbook, so each best that's cut also gets a **spare** copy, which is kept the same way. A layout has none, so such a clash can still take back a move.
- When the page opens, it **rechecks** each best and spare, which counts for just what its layout earns now, by its own test. One that grips every nut stays, with the area that's measured now. Any other is removed for good, as is one that can't be cut, or doesn't give each nut exactly one place where it has room. Saved layouts are left alone, and nothing else costs a job a star.
- Damage costs only the best or layout that it's in, even if the text is cut short or isn't JSON. A job whose layout can't be read opens as it does for a new player. The damaged text is set aside in the browser as the page opens.
- One notice names the jobs that lost a best, and says which were gloved. Another names those that lost a layout. A third says that some of what was saved couldn't be read, if there's other damage, or if a spare has replaced a removed best. Each stays until it's dismissed, and isn't repeated on the next visit.
- If damage comes while the page is open, it says so. The next visit does too, unless something is saved first.
- If no layout and no best can be read, and there's no spare, the page says that it's starting afresh. It does so on each visit until something is saved, and only then sets the old text aside. A new player is told nothing.

## Known limits

- The ring that marks an island can miss a curved one.
- After a failed save, another tab's save stops the first from saving until it's reloaded. The player is warned, but loses what wasn't saved.
- On a small phone held sideways, the show plays off the screen.
- A cut doesn't end a run of nudges, so one Undo takes back both sides of it.
- Job 5 earns one star with no move.

Stet's pages are experimental. This one has only been tried in Chromium, and has to be served at the top of its site.

## What's proved

These are about the answers that the rules work out, and not about how the page asks for them, draws them or saves them. The files are in site/src/rules/, apart from show.stet and links.stet.

- **The opening.** A point counts as metal just when it's in no outline, and every nut goes in where it was placed (cover.stet, grip.stet).
- **The cut.** Every wall has metal on one side and the opening on the other. A straight path from the opening into metal crosses a wall, unless it's exactly in line with a center, a corner, or a point where two sides' lines cross (border.stet). A wrench's hole is one loop that has every wall once, and nothing else (loops.stet, wrench.stet).
- **The nuts.** Each keeps its shape, and turns about its own center. Its corners are placed to the micrometer, and turned to the nanometer (outline.stet). The angles go once round in 3,600 equal steps, to two parts in a billion (compass.stet).
- **The verdicts.** Each nut gets one verdict. Without gloves, it's gripped exactly when it meets metal within the play both ways, and spins exactly when it meets none in a full turn. Each jam is the first step that meets metal, at a spot where it does (grip.stet, wrench.stet).
- **Gloves.** A nut slips exactly when the rule says, by a shortest shift. Gloves change no other verdict and no jam, and no nut slips without them (gloves.stet, wrench.stet).
- **The bench.** The dots are exactly the test's jams within the play. With both, the bench finds the same slip as the test, or agrees that there's none (grip.stet, gloves.stet).
- **The stars.** A wrench earns a star exactly when every nut is gripped, and the others follow its measured area. A layout that earns a gloved star also earns a plain one (wrench.stet).
- **The show's list.** It has just the nuts that the rule says, once each and in order (show.stet).
- **Moves.** Moving a nut changes no other, and puts it where it was asked to go if there's room. A nudge never goes backward, too far, or more to the side than ahead. No center leaves its shaft, and however a nut is twisted, no corner is more than a micrometer off the blank (layout.stet).
- **Bests.** A wrench becomes a best exactly when it counts for that job and mode, and no best so far is as small. Its own area and layout are kept, and laying it out again brings back that very layout. Taking in the spares leaves the smallest. Only the recheck can make a best worse (logbook.stet, layout.stet). Stars can still be lost if the browser can't save, or if neither a best nor its spare can be read.
- **The recheck.** It leaves each best with just the area and stars that cutting its layout gives, never removes one that earns a star, lists exactly those that it removed, and changes no saved layout (recheck.stet).
- **No panics,** unless memory runs out, in moving a nut, finding its dots and its slip, tracing and measuring the hole, cutting, entering a wrench, rechecking, or reading a link (links.stet). Finding the dots and a slip, tracing, cutting and rechecking also always end.

## What's checked as it runs

- The walls have to join up into loops. Joining is proved to give up only if more walls arrive at some point than leave it, which no test has seen. The page would then refuse the cut, and ask for a nudge.
- The page's handlers and views aren't proved never to panic. After every event, page tests check that the layout has the job's own nuts, that one of them is selected, that the wrench on show is that layout, that the last cut was made in this job and mode, and that the logbook already has it or a better one, if it grips.
- The build checks that each nut's corners go once round its center.

## What's only tested

- **The area** is added up in floats. On generated layouts of every job, it matches an exact model to a billionth of a square millimeter, and is shown to the nearest tenth.
- **The motion of a twist.** In the proofs, a nut meets metal in a step if there's some on a side where the step ends, or on a corner's straight track during it. They don't show that those are the right sides and tracks, or that the two ways aren't swapped. On tight layouts of every job, separate models agree on the jams within the play, to ten nanometers, and on each slip.
- **Refusals.** Tests check that no two walls overlap, that one hole is never refused, and that a refusal gives the right reason. Where holes touch at single points to make a ring, it may count too few.
- **The jobs.** Each can be done for three stars, with gloves and without, and has the owner's wobble and targets. A search found those layouts, so smaller ones may exist.
- **Other tabs.** Two tabs with links are compared with a model through 500 random steps, and three cut and save at random before they hear from each other. A tab that's still open from before there were spares saves none.
- **Saving and damage.** Entries are replaced with junk, and the text is cut or garbled at random. Saving the spares, and running the recheck before any star shows, are only tested too.
- **The page.** Tests read back the figures, dots, slips, marks, notices and SVG, and compare them with answers worked out by hand or by a model. They cover dragging to the edge, keys, Undo, taps, the pile, links, the switch, the last cut, whole shows and the fit on a phone. Touch is emulated, and a pen isn't tried. test/high-contrast.mjs reads Chromium's pixels with forced colors.
- **Speed** is only measured, with `stet profile`. A move takes 3 to 9 ms of script, and opening with sixteen bests takes 90 to 150 ms.

## The code

    stet prove
    stet test --scripts
    stet build && slow/racing-tabs.mjs    # races two real tabs, which the tests don't

site/src/rules/ has the geometry, the scoring and the logbook, with no vars or views. Start at plane.stet and cover.stet, on which both the cut and the test are built. The longer proofs are in its proofs/ folder. The page is in site/src/:

- arrival.stet has all that happens as the page opens, in order. saved.stet and spares.stet use the browser's storage.
- bench.stet has what's on the bench. It leaves Undo to history.stet, saving and links to draft.stet, and the pointer to gesture.stet, drag.stet and pile.stet.
- rig.stet has the last cut, and show.stet picks the nuts to show and times them.
- board.stet draws the bench, rig_view.stet the rig, and panel.stet the job's card.

Tests are filed by subject. The page tests share player.tests and layouts.tests.

The page uses Stet's look, icons, tabs, dialog, toasts, tooltips, shortcuts and extra/undo. It leaves out extra/zoomable and extra/gestures, which pan on a drag, since here a drag moves a nut. It also leaves out extra/data_table, since the list of nuts is a picker, with nothing to sort or filter.
