# One Wrench for Everything

A puzzle in a web page. An astronaut can take only one wrench outside, so you overlay the station's odd nuts on a blank, and cut their combined shape as one hole. Each nut is then twisted in it, until it jams or spins free. Grip them all for a star, and make the opening small for two more. There are eight jobs, and a **Gloves** switch gives each a harder test, with its own stars.

    stet run --watch    # serves it at http://127.0.0.1:8080
    stet test --scripts
    stet prove
    stet build && slow/racing-tabs.mjs

It's written in Stet, whose pages are experimental. It has only been tried in Chromium, and has to be served at the top of its site.

## How to play

Drag an outline to move it, and turn it by its knob or the wheel. The arrow keys, Q and E make fine moves, as do the buttons by the blank. Pick a buried nut from the list, or click the pile again. A white dot shows where the selected nut would bite clockwise, and a smaller red one counterclockwise. The dashed outlines show it at each end of its play. Then press **Cut and test**. When you cut again, the show passes over the nuts that you haven't moved and that are gripped both times. The test marks the clockwise jam with a ring and its arrowhead, and the counterclockwise one with a dot. A mark is green if it came within the play, and red if after. With **Gloves** on, the bench also says whether a nut with both dots would slip, and a solid red outline shows where to. Earned stars are solid and the rest hollow, in any colors. Gloved stars are blue, with four points. **How to play** lists the other keys.

Your layouts and best wrenches are kept in the browser. A wrench that works can be sent as a link, or saved as a life-size SVG. Each job keeps one layout. Tabs that have the same job open follow each other, and a move in one clears Undo in the rest.

A link's layout is kept apart from yours. You can move it, and cut it for its stars, but no move is saved, Undo stops at the link as it opened, and other tabs neither follow it nor disturb it. **Keep this layout** makes it your saved one, as a move that Undo takes back. **Back to my layout** puts it away, as does a reload or opening another job.

## The rules

The brief gives the first three. It left the rest open.

- The opening is exactly the union of the placed outlines.
- A nut is gripped only if turning it about its own center meets metal within the job's play.
- Every nut on the job's list gets one test and one verdict: gripped, too loose, spins free or, in gloves, slips.
- A wrench has to tighten and loosen, so a nut has to meet metal within the play *both* ways. Just touching a wall isn't meeting it, but any metal counts, however shallow.
- A dot shows exactly when the test would find that the selected nut meets metal that way within the play, and a jam at exactly the play counts. It sits at the spot that the test marks, where the nut first meets metal. The dots follow every move, even in a layout that can't be cut yet.
- A layout can only be cut if it makes one hole. Outlines that touch at only a point are separate holes, and an island of metal is refused, since it would float away.
- Every nut is always on the blank. In two jobs the bolts are down a shaft, and each center has to stay within 1 mm of the middle.
- Stars go by the area as it's shown, to a tenth of a square millimeter. A wrench goes in the logbook as soon as it's cut, and its stars show once its test is over.
- While the browser can save, a best stays, whatever another tab is opening, moving or cutting. Of two bests for one job and mode, the smaller stays. Two tabs that save at the same moment can overwrite each other's logbook, so each best that's cut also gets a spare copy, which only a smaller one replaces. A spare counts for just what its layout earns, as any saved best does. A layout has no spare, so such a clash can still take back a move.
- When the page opens, each saved best counts for just what its layout earns if it's cut now, by its own test. One that grips every nut stays, with the area that's measured now. Any other is removed, and stays removed, as is one that can't be cut, or doesn't give each nut exactly one place where it has room. One notice names those jobs, says which bests were gloved, and stays until it's dismissed. A damaged best costs no other, saved layouts are left alone, and nothing else costs a job a star.
- A saved layout that can't be read costs only itself. That job opens as it does for a new player, and every best and every other layout is read as usual. One notice names those jobs, stays until it's dismissed, and isn't repeated on the next visit.
- Damage elsewhere in the logbook costs no readable best or layout either, even if the text is cut short or isn't JSON. The player is told that some of what was saved couldn't be read. They're told the same if a best is removed and its spare takes its place. A page that's open when damage comes says so too, and so does the next visit, unless something is saved first. As the page opens, the damaged text is set aside in the browser.
- If no layout and no best can be read, and there's no spare, the page says so and starts afresh. It says so on each visit until something is saved, and the old text is then set aside in the browser. A new player is told nothing.

A placed nut's corners are rounded to the micrometer, and what's covered is then worked out exactly. That same outline is what's twisted. It goes a tenth of a degree at a time, and its corners are followed between the steps, so even a brief graze is a jam. A jam's angle is rounded up to its step.

### Taps and clicks

- A tap or a click never changes a layout.
- A finger that stays within 8 pixels of where it landed is a tap, at any zoom, on a nut or its knob. It selects as a still tap does. Once it has gone further, it's a drag until it lifts, measured from where it landed. A pen counts as a finger. A mouse drags once it has gone a quarter of a millimeter on the blank.
- A press takes hold of the selected nut's knob, or else of a nut that covers the spot. One whose bolt is there comes first, then the selected one, then the smallest. A drag moves that nut. A first click selects it, or the next in the pile if it was selected already and wasn't taken by its knob.
- Clicks on one spot, with nothing else done in between, select every nut that covers it before any comes round again, from small to large, even on a bolt or a knob. So do taps. A click or a tap is on the same spot as the last if it's over the same nuts, and within the room that it has to slide.

### The show

- Every cut tests every nut afresh, and no verdict is carried over from an earlier one.
- The show passes over a nut that the last cut gripped, that hasn't moved, and that's still gripped. Its verdict is in the list as soon as the hole is cut and cleared. Every other nut is shown exactly once, in the list's order, with no gaps, and under its number in the whole list. That includes one that hasn't moved, but has lost its grip. It's the same in gloves.
- The last cut is the one that the list's "Last cut" speaks of, whether or not it was watched to the end. Opening another job, switching Gloves or reloading forgets it. A nut hasn't moved if its center and angle are as they were at that cut, whatever happened in between.
- If there's no last cut, or no nut would be left to show, the whole show plays.
- No new star, and no "Your best yet", appears before the show is over. Any nut can then be picked for its marks and its finding.

### In gloves

- A nut that would be gripped **slips** instead if, either way, its outline at the end of the play can be shifted to where it meets no metal. A shift is whole tenths of a millimeter across and down, or none at all, and its straight length is at most the job's wobble. Only where it ends counts, and just touching isn't meeting. The other verdicts are as without gloves.
- The finding gives the length of the shortest such shift, to a hundredth, and which way the nut slips. Clockwise wins a tie. The show has the wrench slide off and the nut turn to the end of its play, and leaves them there.
- When the selected nut has both dots, the bench says whether it would slip, and draws it at the end of its play, moved by the finding's shift. That's always for the layout as it is now, even during a drag or in one that can't be cut yet.
- A wrench that grips every nut earns a gloved star, and two more by the job's gloved marks. It's also entered as a plain wrench, by the plain marks. Any other cut in gloves earns nothing, and a plain cut never earns a gloved star.
- Each job keeps a gloved best beside its plain one, and neither depends on the other once it's saved. The tabs' stars, the gauge, the best, "Your best yet", the advice and the farewell follow the switch. The job's card shows the wobble while it's on.
- The switch starts off, and doesn't follow other tabs. The next visit has it as it was last set, in any tab, by hand or by a link. Switching moves no nut, and leaves Undo and a link's layout as they were. It returns to the bench, even during a test, and clears the last cut's verdicts.
- A link sets the switch as its wrench was cut. A gloved wrench's link ends in `_gloves`, and any other turns the switch off. A broken link leaves it alone, as does **Back to my layout**.

## What's proved

These hold for every layout. They're about the answers that the rules work out, so they share three gaps, which are only tested:

- **The page.** That covers turning a drag or a key into a move, drawing and wording each answer, and saving the logbook and reading it back.
- **The area.** Stars and bests are proved to follow the measured area, but the measuring isn't proved.
- **The motion of a twist.** It's judged in steps of a tenth of a degree. A nut *meets metal* in a step if there's some on a side where the step ends, or on a corner's straight track during it. The proofs take those sides and tracks from the code. They don't show that each step has the right ones, or that clockwise and counterclockwise aren't swapped.

The opening:

- **A nut is tested in exactly the union of the outlines.** A point counts as metal just when it's in none of them (cover.stet, grip.stet).
- **The hole that's cut is that same union.** Every wall has metal on one side and the opening on the other. No wall is missing: a straight path from the opening into metal crosses one, unless it's exactly in line with a center, a corner, or a point where two sides' lines cross (border.stet). A wrench's hole is one loop that has every wall once, and nothing else (loops.stet, wrench.stet).
- **Every nut goes into the opening** where it was placed (grip.stet).

The test:

- **A nut keeps its shape, and turns about its own center.** Its corners are placed to the micrometer, and turned by a given angle to the nanometer (outline.stet). The angles go once round in 3,600 equal steps, to two parts in a billion (compass.stet).
- **Without gloves, a nut is gripped exactly when it meets metal within the play, both ways.** It spins exactly when it meets none in a full turn (grip.stet).
- **Each jam is the first step at which the nut meets metal that way,** within the play or after it. Its spot is a place where it does (grip.stet, wrench.stet).
- **In gloves, a nut that would be gripped slips exactly when a shift within the wobble clears its outline of metal,** at either end of its play. Only shifts in whole tenths of a millimeter count. The slip that's found is a shortest one, and clockwise wins a tie. Gloves change no other verdict and no jam, and no nut slips without them (gloves.stet, wrench.stet).
- **The bench foretells the test.** A nut has both dots exactly when it would be gripped without gloves, and each is at the spot that the test finds (grip.stet). In gloves, the bench finds the same slip as the test, or agrees that there's none, unless the nut would be too loose or spin. Then it has no answer (gloves.stet).
- **A wrench has one verdict for each nut on its job's list.** It earns a star exactly when all of them are gripped. The other two go by its area, against the plain or the gloved marks. A layout that earns a gloved star also earns a plain one (wrench.stet).
- **The show leaves out only nuts that pass again.** A nut is left out exactly when it has the center and angle that it had at the last cut, and both cuts grip it. If that would leave none, none is left out. The rest are listed once each, in the job's order (show.stet). Remembering the last cut, and playing that list, are only tested.

Layouts and the logbook:

- **Moving a nut changes no other,** and puts it just where it was asked to go if there's room. A nudge never goes backward, too far, or more to the side than ahead. No center leaves its shaft, and however a nut is twisted, no corner is more than a micrometer off the blank (layout.stet).
- **A wrench becomes its job's best exactly when it grips every nut, and no best so far is as small.** A gloved wrench is tried against both bests, and a plain one only against the plain best. Its own area and layout are kept (logbook.stet), and laying it out again brings back that very layout (layout.stet).
- **Entering a wrench or a layout in the logbook never makes a best worse, or costs a star** (logbook.stet). Stars can still be lost if the browser can't save, or if the page can read neither a best nor its spare.
- **Taking in the spare copies leaves each job and mode with the smallest** of its own best and those spares, and changes nothing else (logbook.stet). Saving the spares, and reading them back, are only tested.
- **Checking the logbook leaves only what's earned, and loses nothing that is.** Afterward, each best has the area and stars that cutting its layout gives, in gloves if it's a gloved best. One whose layout earns a star that way is always kept. The check lists exactly the bests that it removed, and changes no saved layout (logbook.stet). That the page runs it before showing a star is only tested.
- **These don't panic,** unless memory runs out: moving a nut, finding its dots and its slip, tracing and measuring the hole, cutting, entering a wrench, checking the logbook, and reading a link. Finding the dots and a slip, tracing, cutting and that check also always end.

## What's checked as it runs

- That the walls join up into loops. Joining is proved to give up only if more walls arrive at some point than leave it. That shouldn't happen, and no test has seen it, but it isn't proved. The page would then refuse the cut, and ask for a nudge.
- That the page cuts a layout of the job's own nuts, and only moves or draws a nut that's on the list. The page's handlers and views aren't proved never to panic. Page tests check these two after every event, and also that the wrench on show is the layout on the bench, that the last cut was made in this job and with the switch as it is now, and that the logbook already has it or a better one, if it grips.
- That each nut's corners go once round its center. This is checked when the page is built.

## What's only tested

- The area, on which the second and third stars and the logbook depend. It's added up from the loops in floats. On generated layouts of every job, it's compared with an exact model to a billionth of a square millimeter, and what's shown has to be the nearest tenth.
- That a twist's sides and tracks find just what a smoothly turning nut would meet. On tight layouts of every job, a separate model agrees within the play, to ten nanometers.
- That the shifts are judged as a rigid nut would find them. On tight layouts of every job, a separate model that tries every shift agrees on each slip.
- That no two walls overlap, that a layout which makes one hole is never refused, and whether a refused one has separate holes or islands. Where holes touch at single points to make a ring, the refusal may count too few of them.
- Writing the loops as SVG. Tests read back the hole on the bench, on the cut wrench and in the saved drawing, and compare what it fills with the outlines.
- That a nut which is pulled too far stops near the edge, toward the pointer, and that a nudge slides round the edge.
- That each job can be done for three stars, with gloves and without, and that the wobbles and marks are the owner's. A search found those layouts, so a smaller opening may exist.
- That nothing done in a link's layout changes the saved one until it's kept. Two tabs are compared with a model through 500 random steps.
- That no tab costs another a best. Three tabs, each with its own copy of the storage, cut and save at random before they hear from each other. slow/racing-tabs.mjs races two real ones in Chromium, and the gate doesn't run it. A tab that's still open from before there were spares saves none for its own cuts.
- That damage costs only the entry that it's in. Entries are replaced with junk at random, and the text is cut or garbled at random points.
- That with forced colors, light or dark, the text is easy to read, the gauge has its bar, and only earned stars are solid. test/high-contrast.mjs reads Chromium's pixels for that, in the first job.
- That a tap moves nothing, on three screens at both zooms, and that clicks go round the pile, at the bolts and knobs of four jobs and at random spots. Touch is emulated, and a pen isn't tried.
- That the show plays each nut on its list once, with no gaps, and lists the other verdicts as soon as the hole is clear. Its timing is tried on every choice of seven nuts. Page tests watch whole shows, and check every tenth of a second that no new star or "Your best yet" has appeared.
- The page: dragging, touch, keys, undo, the show, saving, other tabs, links, the switch, the notices, the fit on a phone, and the figures, dots, slips and marks, which tests read back and compare with answers worked out by hand. That a drag stays smooth is only measured, with `stet profile`: a move takes about 7 ms of script for a nut that spins free in the first job. In gloves it takes 3 to 5 ms in the last job's best layout, and 9 ms in the worst of 1,500 generated ones. So is opening promptly: with sixteen bests, the page's script takes 90 to 130 ms in all.

## The code

site/src/rules/ has the geometry and the scoring, with no vars or views. Start at cover.stet, on which both the cut and the test are built. grip.stet has the plain test, and gloves.stet the harder one. salvage.stet takes a damaged logbook apart. The longer proofs are in site/src/rules/proofs/. In site/src/, bench.stet, rig.stet, saved.stet and spares.stet hold the state, arrival.stet checks the logbook as the page opens, show.stet picks the nuts to show and times them, and board.stet, trial.stet and panel.stet are the main views.

The page uses Stet's look, icons, tabs, dialog, toasts, tooltips, shortcuts and extra/undo. It leaves out extra/zoomable and extra/gestures, which pan on a drag, since here a drag moves a nut. It also leaves out extra/data_table, since the list of nuts is a picker, with nothing to sort or filter.
