# Reviews

## 2027-01-08, at 8e0a76b

Three bugs, all in what the page draws. I found none in the rules, the trapper, saving or links. Strands are numbered from 0, and knots from 1, as a screen reader names them.

### Bugs, worst first

**1. On an upright screen, a few nets show a knot on a rope that it isn't tied to, so the picture is of another net.**

- Input: open ?net=net-5368 at 390 by 844. Chalk strands 2, 8 and 20 (the three "5s, 6s"), 14 ("sum 8") and 21 (the lower "a 2"). Then bite through them.
- Right: the picture shows just the ties that the net has. SPEC.md has the lion free exactly when no unbroken path joins him to a stake, and the picture is how a player sees the paths.
- Seen: knot 1, at the lower left, sits squarely on strand 1 ("sum 10", from knot 10 to knot 6). That looks like two strands tied there, one of which has no tag. The plan says "This cut would free him.", and the game ends "The lion is free!" with three stars. Yet unbroken rope still runs from the lion by "run" to that knot, and on down to the bottom stake. A player who trusts the picture would pass over this cheapest cut.
- Also seen on great-14481 (knot 6 on strand 28) and great-19610 (knot 2 on strand 7). On net-10837, knot 5 touches strand 23, and it measures nearer still on net-5609 (knot 3, strand 12) and net-7033 (knot 2, strand 7). Those six are all that I found among numbers 1 to 20,000 of each size. None was on the wide board.

**2. In a small window that's a little wider than it's high, the net is too small to play.**

- Input: open ?net=great-7 at 412 by 400 with a touch screen, as in half of a phone's split screen. Or use a desktop window of 560 by 540.
- Right: tags that can be read and hit, even if the page has to scroll. The board is 296 pixels wide on the smaller screen of 320 by 568.
- Seen: the board is 73 pixels wide, and a tag for three dice is 7 by 4, with the bottom quarter of the window empty. At 560 by 540 the board is 117 pixels wide.

**3. On a phone held sideways, the right edge of the controls is cut off.** This one is only cosmetic.

- Input: open any net at 844 by 390, with a touch screen.
- Right: all of the toolbar and the tray show, as they do at that size without a touch screen.
- Seen: "Sound" runs 17 pixels off the screen and reads "Soun". The tray, the trapper's line and the plan lose their right edges, and the page can't be scrolled to them. "Sound" is cut off at 667 by 375 too.

### For the owner to decide

README.md allows both of these.

- **Should the trapper be allowed to hide a stake?** On ?net=great-1244-trapper at 390 by 844, he covers nearly all of the top stake on turn 1, so the net seems to have four. He stood that near a stake on turn 1 of just that one of 2,000 King's nets.
- **Should the page warn when a result can't be saved?** With the browser's local storage full, I lost a game on snare-5. The record said "Freed 0 of 1", and after a reload "No games finished yet". There was no warning, though a game that can't be saved gets one.

### What I tried

All of it was on the built page in Chromium, apart from the two searches over nets, which ran the layout as native code.

- 53 whole games on random nets of each size, by mouse at 1280 by 800 and by touch at 375 by 667, with drags, chalk, rerolls, reloads and Back. The trapper was called into 30 of them. A separate model, which finds cuts by maximum flow, agreed after every move on the hand, bites, tar, eye and plan, and at the end on both cuts, the stars and the record.
- Double clicks and taps on the dialogs' buttons, a held Enter, keys under a dialog, two fingers dragging at once, and a drag on a page that's scrolled or turned.
- A link over a game under way, then Back and Forward between the two visits. Fifteen odd or damaged links, six damaged saves, and storage that's full or blocked.
- Seventeen window sizes, from 320 by 568 to 1920 by 1080. With the processor slowed six times, ending a turn against the trapper on a King's net took about 0.1 seconds.

I didn't try another browser, a real phone or a screen reader.
