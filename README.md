# One Wrench for Everything

A puzzle in a web page. An astronaut can take only one wrench outside, so you overlay the station's odd nuts on a blank, and cut their combined shape as one hole. Each nut is then twisted in it, until it jams or spins free. Grip them all for a star, and make the opening small for two more. There are eight jobs.

    stet run --watch    # serves it at http://127.0.0.1:8080
    stet test
    stet prove

It's written in Stet, whose pages are experimental. It has only been tried in Chromium, and has to be served at the top of its site.

## How to play

Drag an outline to move it, and turn it by its knob or the wheel. The arrow keys, Q and E make fine moves, as do the buttons by the blank. Pick a buried nut from the list, or click the pile again. A white dot shows where the selected nut would bite clockwise, and a smaller red one counterclockwise. Then press **Cut and test**. **How to play** lists the other keys.

Your layouts and best wrenches are kept in the browser. A wrench that works can be sent as a link, or saved as a life-size SVG.

## The rules

The brief gives the first three. It left the rest open.

- The opening is exactly the union of the placed outlines.
- A nut is gripped only if turning it about its own center meets metal within the job's play.
- Every nut on the job's list gets one test and one verdict: gripped, too loose, or spins free.
- A wrench has to tighten and loosen, so a nut has to meet metal within the play *both* ways. Just touching a wall isn't meeting it.
- A dot shows exactly when the test would find that the selected nut meets metal that way within the play, and a jam at exactly the play counts. It sits at the spot that the test marks, where the nut first meets metal. The dots follow every move, even in a layout that can't be cut yet.
- A layout can only be cut if it makes one hole. Outlines that touch at only a point are separate holes, and an island of metal is refused, since it would float away.
- Every nut is always on the blank. In two jobs the bolts are down a shaft, and each center has to stay within 1 mm of the middle.
- Stars go by the area as it's shown, to a tenth of a square millimeter. A wrench goes in the logbook when its test has played out or been skipped.

Corners are rounded to the micrometer, and what's covered is then worked out exactly. A nut is twisted a tenth of a degree at a time, so a graze that begins and ends between two steps isn't noticed, by the test or by the dots.

## What's proved

These hold for every layout. They speak of calls that return, and nothing is proved about panics.

- **The opening that a nut is tested in is the union.** A point along an edge counts as metal exactly when it's in none of the placed outlines (cover.stet, grip.stet).
- **The verdicts are right.** A nut is gripped exactly when its outline meets metal at some step within the play in each direction, and it spins exactly when it does so at no step of a full turn (grip.stet).
- **The dots foretell the test.** A nut has both exactly when its test says it's gripped, and each is at the spot that the test finds. That spot is on the nut's outline and in metal, and the nut meets metal at no earlier step (grip.stet). Turning the exact spot into millimeters, and drawing the dot and the test's mark there, are only tested.
- **A wrench has one verdict for each nut that was placed,** and earns a star exactly when all of them are gripped (wrench.stet). That those are the nuts on the job's list is checked on every cut.
- **Every nut goes into the opening** where it was placed, given that its corners run clockwise, which is only tested.
- **Moving a nut changes no other,** and puts it just where it was asked to go if there's room (layout.stet). That it stays on the blank is checked on every move.
- **Entering a wrench in the logbook** never costs a job a star, and does nothing unless the wrench grips every nut (logbook.stet).

## What's only tested

- Working out an outline's corners from a nut and its angle, which uses sines. The proofs above take those outlines as given.
- Tracing the hole that's drawn, measuring its area, and finding separate holes and islands. These use the proved routine for what's covered. The hole, its area and the angles that are shown for jams are compared with a plain model on generated layouts.
- That each job can be done for three stars. The marks come from a search, so a smaller opening may exist.
- The page: dragging, touch, keys, undo, the show, saving, links, and the figures and drawings, which tests read back and compare with answers worked out by hand. That a drag stays smooth is only measured, with `stet profile`: the dots add about 3 ms a move for a nut that spins free.

## The code

site/src/rules/ has the geometry and the scoring, with no vars or views. Start at cover.stet, on which both the cut and the test are built. In site/src/, bench.stet, rig.stet and saved.stet hold the state, and board.stet, trial.stet and panel.stet are the main views.

The page uses Stet's look, icons, tabs, dialog, toasts, tooltips, shortcuts and extra/undo. It leaves out extra/zoomable and extra/gestures, which pan on a drag, since here a drag moves a nut. It also leaves out extra/data_table, since the list of nuts is a picker, with nothing to sort or filter.
