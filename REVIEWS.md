# Reviews

## 2027-01-09, at 2d4fd15

One small bug. No wrong area, verdict or star, no panic, and no work lost without a warning.

### What was tried

All of it was on the built page, in Chromium.

- 1,830 generated layouts, of all eight jobs and with gloves and without, against a separately written model. Many had shared centers and round angles. The two agreed on every area, refusal, verdict, jam angle and slip, and on which nuts had both dots. The slowest cut took 1.3 s, on a busy machine.
- The last ticket's six cases, in real time.
- 2,500 random keys, drags, clicks, links and reloads over three tabs. No best was lost or grew, and a player's own layout always matched the saved one.
- Full and blocked storage, a damaged logbook, the Back button, broken links, outlines that touch at a point, double clicks, a held Enter, drags that end off the blank, the copied link, the saved drawing's area, and windows from 320 to 1,366 pixels wide.

### Bugs

**1. Clicking the pile again doesn't reach every buried nut.**

- Input: open `/?wrench=everything_0.0.0_3.-4.228_-5.9.233_-2.-2.5_-13.7.141_-11.5.157_15.4.261`, and click the middle of the blank again and again, without moving the pointer. All seven nuts cover that spot.
- Right answer: each of the seven is selected in turn. The README says "Pick a buried nut from the list, or click the pile again", and that's what happens 3 mm to the left and 1 mm up.
- What it did: it selected the worn nut, and then the ratchet, the hex, the ratchet, the hex and so on, for twelve clicks. The wing nut, the star and the cross were never selected, nor was the triangle again. In `plumbing_0.0.0_6.2.270_-15.11.172_2.20.271`, clicks in the middle likewise never select the D-nut. Both are three-star layouts, so it's where a player ends up. The list and N still reach every nut.

### For the owner to decide

- **One damaged layout costs every star.** Cut `handrail_0.0.0_0.30.0` for three stars, and open job 2. In the stored `one-wrench`, change that job's `"degrees":94` to `394`, and reload. The page says that it's starting afresh, and job 1 has no stars, though its best is intact. The old text is set aside, but the page can't bring it back. The README allows this, and nothing that was tried made the page write such a layout. Should a damaged layout cost only itself, as a damaged best does?
- **One Undo takes back nudges from both sides of a cut.** Open `handrail_0.0.0_0.20.0`, press Down ten times, and cut, for three stars. Go back, press Down ten more times, and cut, for two. Go back and press Undo. The square goes to 2.0 mm, where it began, and not to 3.0 mm, where it was at the first cut. A run of nudges to one nut is meant to be one step, but trimming is a small move and a cut, many times over. Should a cut end the run?
- **A nut that wasn't moved, but has lost its grip, is shown,** where the ticket says to pass over it. It behaves as the README's open question says, and that question still needs an answer.
- **After a failed save, a second tab can stop the first from saving.** With storage full, earn a star in one tab, and then move a nut in another, whose smaller logbook still fits. Even once there's room again, the first tab's further moves aren't saved, and its star is gone after a reload. It shows "Your changes couldn't be saved on this device", so the player is warned. With one tab, the next move saves everything.

## 2027-01-09, a second look, at ba3bdea

Three bugs, none of them in an area or a verdict, and no panic. The code hasn't changed since the review above, so what it found still stands.

### What was tried

This looked where the review above didn't. It was on the built page in Chromium, with touch, phones and high contrast emulated, apart from the first item.

- 3,000,000 generated layouts, through a native build of the rules, most of them with round angles or on a coarse grid. The walls always joined up, and every link read back. The 95 in which two loops touch at a point were opened in the page too, which refused each in the same way. The README's miscount of a ring of such holes wasn't checked.
- Logbooks saved by three earlier versions of the page, with the old tab still open and saving beside the new one. Also a restart of the browser, a page that Back brings out of the browser's cache, and a cut while another tab is loading.
- Taps that wobble, a second finger or the mouse during a touch drag, keys and the right button during a drag, keys in How to play, Caps Lock, and skipping and cutting again with no pause.
- Phones held sideways, short windows, high contrast, and copying a link over plain HTTP.
- Each job cut just as it opens, with gloves and without. Over 600 cuts in one visit, the page didn't slow down. On a processor slowed six times, cuts with spinning nuts took at most 0.7 s.

### Bugs

**1. In high contrast, stars that weren't earned look earned.**

- Input: turn on forced colors, as a Windows contrast theme does. In Chromium's DevTools, that's Rendering, "Emulate CSS media feature forced-colors". As a new player, open `/?wrench=handrail_0.0.0_0.70.0`, and cut.
- Right answer: one star of three, since 292.4 mm² is over the second star's mark of 275, and none on the tabs of jobs 2 to 8.
- What it did: it showed three identical solid stars, just above "Trim 17.4 mm² for a second star". Each of the seven unplayed jobs had three solid stars too, and only the open job's tab was right. That's so in the light theme and the dark one. In the dark one, the selected nut's name and the open job's number are also black on dark blue, and can hardly be read.

**2. A link that's opening in another tab can erase a star, with no warning.** It takes unlucky timing.

- Input: in one tab, open `/?wrench=handrail_0.0.0_0.30.0`, with no best for job 1. Start loading `/?wrench=plumbing_0.0.0_6.2.270_-15.11.172_2.20.271` in a second, and press C in the first while that page is starting. To hit the moment, have a script try delays from 0 to 200 ms, in steps of 20.
- Right answer: job 1 keeps its three stars. The README says that a wrench goes in the logbook as soon as it's cut, and that "nothing else costs a job a star".
- What it did: the first tab showed three stars and "Your best yet", but job 1's tab had none, then or after a reload. There was no notice. That happened in 7 of 52 tries, always within 120 ms of the start of the load, and half of the tries were on a processor slowed four times. With no link in the second tab's address, it happened in none of 28.

**3. The ring that marks an island can miss it.**

- Input: open `/?wrench=antenna_14.-88.0_83.45.180_-59.80.270_113.39.90_13.11.0`.
- Right answer: the ring is on the island, which is the arch of metal over the worn nut. The refusal says "The ringed island of metal would float away", and nothing else points it out.
- What it did: it drew the ring inside the worn nut, with no metal in it or under it, 1.5 mm short of the island. The refusal itself is right. It's rare: the ring missed 29 of 152,566 generated islands.

### For the owner to decide

- **On a phone, a tap that slides by two pixels moves the nut.** At 390 by 664, open `handrail_0.0.0_0.30.0` and keep it. Tap the square, 3 mm right of the middle and 5 mm down, and let the finger slide up two pixels. The browser counts that as a click, and with a slide of one pixel it selects the hex. With two, the square moves up 0.4 mm, that's saved, and the three-star layout is now too loose. Undo takes it back, if the player notices. Should a finger get more room than a mouse, at the cost of the very shortest drags?
- **Job 5 earns a star before any nut is moved.** Open Old plumbing as a new player, and cut. It's "Cleared to go outside" at 914.1 mm², in gloves too. No other job gives its star away. The rules allow it, and so does a test. Should it take a move?
- **On a small phone held sideways, the show plays off the screen.** At 667 by 331, scroll down to Cut and test, and tap it. Only the bottom 41 of the picture's 256 pixels are in sight, and none of the hole, until the player scrolls back up. Should a cut bring the wrench into view?
