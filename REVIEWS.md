# Reviews

## 2027-01-09, at 2d4fd15

One small bug. No wrong area, verdict or star, no panic, and no work lost without a warning.

### What was tried

All of it was on the built page, in Chromium.

- 1,830 generated layouts, of all eight jobs and with gloves and without, against a separately written model. Many had shared centers and round angles. The two agreed on every area, refusal, verdict, jam angle and slip, and on which nuts had both dots. The slowest cut took 1.3 s, on a busy machine.
- The last ticket's six cases, in real time.
- 2,500 random keys, drags, clicks, links and reloads over three tabs. No best was lost or grew, and a player's own layout always matched the saved one.
- Full and blocked storage, a damaged logbook, the Back button, broken links, outlines that touch at a point, double clicks, a held Enter, drags that end off the blank, the copied link, the saved drawing's area, and windows from 320 to 1,366 pixels wide.

### Bugs

**1. Clicking the pile again doesn't reach every buried nut.**

- Input: open `/?wrench=everything_0.0.0_3.-4.228_-5.9.233_-2.-2.5_-13.7.141_-11.5.157_15.4.261`, and click the middle of the blank again and again, without moving the pointer. All seven nuts cover that spot.
- Right answer: each of the seven is selected in turn. The README says "Pick a buried nut from the list, or click the pile again", and that's what happens 3 mm to the left and 1 mm up.
- What it did: it selected the worn nut, and then the ratchet, the hex, the ratchet, the hex and so on, for twelve clicks. The wing nut, the star and the cross were never selected, nor was the triangle again. In `plumbing_0.0.0_6.2.270_-15.11.172_2.20.271`, clicks in the middle likewise never select the D-nut. Both are three-star layouts, so it's where a player ends up. The list and N still reach every nut.

### For the owner to decide

- **One damaged layout costs every star.** Cut `handrail_0.0.0_0.30.0` for three stars, and open job 2. In the stored `one-wrench`, change that job's `"degrees":94` to `394`, and reload. The page says that it's starting afresh, and job 1 has no stars, though its best is intact. The old text is set aside, but the page can't bring it back. The README allows this, and nothing that was tried made the page write such a layout. Should a damaged layout cost only itself, as a damaged best does?
- **One Undo takes back nudges from both sides of a cut.** Open `handrail_0.0.0_0.20.0`, press Down ten times, and cut, for three stars. Go back, press Down ten more times, and cut, for two. Go back and press Undo. The square goes to 2.0 mm, where it began, and not to 3.0 mm, where it was at the first cut. A run of nudges to one nut is meant to be one step, but trimming is a small move and a cut, many times over. Should a cut end the run?
- **A nut that wasn't moved, but has lost its grip, is shown,** where the ticket says to pass over it. It behaves as the README's open question says, and that question still needs an answer.
- **After a failed save, a second tab can stop the first from saving.** With storage full, earn a star in one tab, and then move a nut in another, whose smaller logbook still fits. Even once there's room again, the first tab's further moves aren't saved, and its star is gone after a reload. It shows "Your changes couldn't be saved on this device", so the player is warned. With one tab, the next move saves everything.
