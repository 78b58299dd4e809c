# Reviews

## 2027-01-08, at 8e0a76b

Three bugs, all in what the page draws. I found none in the rules, the trapper, saving or links. Strands are numbered from 0, and knots from 1, as a screen reader names them.

### Bugs, worst first

**1. On an upright screen, a few nets show a knot on a rope that it isn't tied to, so the picture is of another net.**

- Input: open ?net=net-5368 at 390 by 844. Chalk strands 2, 8 and 20 (the three "5s, 6s"), 14 ("sum 8") and 21 (the lower "a 2"). Then bite through them.
- Right: the picture shows just the ties that the net has. SPEC.md has the lion free exactly when no unbroken path joins him to a stake, and the picture is how a player sees the paths.
- Seen: knot 1, at the lower left, sits squarely on strand 1 ("sum 10", from knot 10 to knot 6). That looks like two strands tied there, one of which has no tag. The plan says "This cut would free him.", and the game ends "The lion is free!" with three stars. Yet unbroken rope still runs from the lion by "run" to that knot, and on down to the bottom stake. A player who trusts the picture would pass over this cheapest cut.
- Also seen on great-14481 (knot 6 on strand 28) and great-19610 (knot 2 on strand 7). On net-10837, knot 5 touches strand 23, and it measures nearer still on net-5609 (knot 3, strand 12) and net-7033 (knot 2, strand 7). Those six are all that I found among numbers 1 to 20,000 of each size. None was on the wide board.

**2. In a small window that's a little wider than it's high, the net is too small to play.**

- Input: open ?net=great-7 at 412 by 400 with a touch screen, as in half of a phone's split screen. Or use a desktop window of 560 by 540.
- Right: tags that can be read and hit, even if the page has to scroll. The board is 296 pixels wide on the smaller screen of 320 by 568.
- Seen: the board is 73 pixels wide, and a tag for three dice is 7 by 4, with the bottom quarter of the window empty. At 560 by 540 the board is 117 pixels wide.

**3. On a phone held sideways, the right edge of the controls is cut off.** This one is only cosmetic.

- Input: open any net at 844 by 390, with a touch screen.
- Right: all of the toolbar and the tray show, as they do at that size without a touch screen.
- Seen: "Sound" runs 17 pixels off the screen and reads "Soun". The tray, the trapper's line and the plan lose their right edges, and the page can't be scrolled to them. "Sound" is cut off at 667 by 375 too.

### For the owner to decide

README.md allows both of these.

- **Should the trapper be allowed to hide a stake?** On ?net=great-1244-trapper at 390 by 844, he covers nearly all of the top stake on turn 1, so the net seems to have four. He stood that near a stake on turn 1 of just that one of 2,000 King's nets.
- **Should the page warn when a result can't be saved?** With the browser's local storage full, I lost a game on snare-5. The record said "Freed 0 of 1", and after a reload "No games finished yet". There was no warning, though a game that can't be saved gets one.

### What I tried

All of it was on the built page in Chromium, apart from the two searches over nets, which ran the layout as native code.

- 53 whole games on random nets of each size, by mouse at 1280 by 800 and by touch at 375 by 667, with drags, chalk, rerolls, reloads and Back. The trapper was called into 30 of them. A separate model, which finds cuts by maximum flow, agreed after every move on the hand, bites, tar, eye and plan, and at the end on both cuts, the stars and the record.
- Double clicks and taps on the dialogs' buttons, a held Enter, keys under a dialog, two fingers dragging at once, and a drag on a page that's scrolled or turned.
- A link over a game under way, then Back and Forward between the two visits. Fifteen odd or damaged links, six damaged saves, and storage that's full or blocked.
- Seventeen window sizes, from 320 by 568 to 1920 by 1080. With the processor slowed six times, ending a turn against the trapper on a King's net took about 0.1 seconds.

I didn't try another browser, a real phone or a screen reader.

## 2027-01-08, a second look, at fa74c89

The code hasn't changed, so the three bugs above still stand. This review looked at browser settings, other ways of loading the page, and the overlaps that the first didn't measure. It found five more bugs, none in the rules or the trapper. Strands and knots are numbered as above.

### Bugs, worst first

**1. With a high-contrast theme, tags have no slots, and no strand glows.** This is on every net.

- Input: turn on forced colors, as a Windows contrast theme does. I used Chromium's emulation of `forced-colors: active`, both dark and light. Open ?net=great-7-trapper at 1280 by 800, and pick up a die.
- Right: each tag shows how many dice it needs. That's the "printed count" by which SPEC.md prices a cut. The strands that take the die stand out.
- Seen: a tag is a plain black or white box with its words, and its empty slots don't show. "sum 5" needs three dice and "sum 7" two, and only the width of the box or rope hints at it. The page says "Put the 6 on a glowing strand.", but the tags that take it look just like those that don't. A tag gets its colors and slots back while it's chalked. At the ending, the words "in gold on the net" can hardly be read against the chosen cut's cyan button.

**2. On an upright screen, a knot can touch a stake that it isn't tied to.** This is akin to the first review's bug 1, but the knot is clear of the other ropes, so a cure for that one may miss it.

- Input: open ?net=net-36162 at 390 by 844, and chalk strands 0, 1, 12, 16, 17 and 19. That's the net's only cheapest cut, of 14 dice.
- Right: a clear gap between knot 2 and the left stake, since no strand joins them.
- Seen: the knot lies against the rope that's wound round the stake. So strand 6 ("1s, 2s") seems to tie the lion straight to that stake, while the plan says "This cut would free him." A player who trusts the picture would bite strand 6 too, and miss the three stars.
- It's the only such net among numbers 20,001 to 50,000 of each size.

**3. With a minimum font size set in the browser, a tag's total can't be read.**

- Input: set Chromium's minimum font size to 16. Open ?net=great-7-trapper in a window of 683 by 700, which is half of a small laptop's screen.
- Right: every need can be read, as the rest of the page can.
- Seen: the words outgrow the two-dice tags, and their ends are lost, dark on dark. Both "sum 11" tags seem to say "um 1", and "sum 3" and "sum 7" lose most of their digit.

**4. If the browser loads a link ahead of the click, a reload before the first move gives another net.** No move is lost.

- Input: in a new tab, open a page on the same site that has Chromium prerender ?net=great-7-trapper, by a speculation rule. Follow the link, and reload once the net shows. Chrome can also prerender from its address bar and bookmarks, which I couldn't try.
- Right: great-7 with the trapper and the same dice, as happens without prerendering. README.md has a tab's game survive a reload, or else warn that it can't be saved.
- Seen: net-779976 with no trapper, and no warning. In a tab that had an untouched game on snare-3, the reload went back to that. After ending a turn, a reload kept the game.

**5. A tag's corner can lie on another strand's rope.** This one is only cosmetic.

- Input: open ?net=net-36348 at 1280 by 800, and look at strand 21 ("sum 5").
- Right: the tag is on its own rope alone. README.md says that tags don't lie on another rope.
- Seen: strand 22 ("a 5") passes right under its top corner, so two ropes come out of its right side. That was about the worst, at 36 of the picture's units of rope. More than 25 are covered on 3 in 100 nets on the wide board, and nearly 1 in 100 on the upright one.

### For the owner to decide

- **Should a screen reader be told which strands make up a cut?** It's told each strand's ends, need, dice, chalk and tar, which is enough to play. But at the ending it gets only "Cheapest cut in gold on the net 16 dice". In Chromium's accessibility tree, the strands read the same whichever cut is shown. The red path is shown only by color too.

### What I tried

All of it was on the released page in Chromium, apart from the search over nets, which ran the layout as native code. These showed nothing else that's new:

- Numbers 20,001 to 50,000 of each size, on both boards, for ropes or knots on the lion's noose, stakes on ropes, and knots on each other. Three more nets measure as having the first review's bug 1: net-28689, net-24181 and net-23665. On 200 King's nets, the page put every tag where the native code did.
- Drags by pen, with all the text selected, out of the window, and with a right click or a key in the middle. A triple click on a tag, and a double click on "Back to the net" or a dialog's backdrop with a die held.
- Caps Lock, the number pad, and the keys of French and Russian layouts. On the Russian one, the N key doesn't end the turn.
- Back to a woken page after a later visit had finished a game and turned off the sound. The record and the sound were right, and each game counted once. A prerendered link still asked before it replaced a game under way.
- Default font sizes of 20 and 24. With 24 at 390 by 750, "Reroll" and "End turn" run 33 pixels off the screen, much as in the first review's bug 3.
- 150 new nets in one tab, after which memory had leveled off. With the processor slowed six times, the five most crowded nets in layout.tests held up an upright page for at most four seconds as it opened.

I didn't try another browser, a real phone, a real contrast theme or a real screen reader.
