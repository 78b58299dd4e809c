# Gnaw the Lion Free

This is a dice game for one player. A lion lies in a rope net that's staked to the ground, and you're the mouse, who has ten turns to free him before the hunters return. Each strand of the net needs particular dice, such as a pair or a total of nine. You spread your dice over the strands, and gamble on which cut will open in time. The ending compares your cut with the cheapest one that you could have chosen. For a harder game, you can have a trapper tar the net as you go.

## How to play

The game is a web page of HTML and SVG, written in Stet. You need Stet, and Node 22.15 or later. Start the page with this command, in this folder:

    stet run --watch

Then try this net:

1. Open <http://127.0.0.1:8080/?net=snare-116>. The lion is in the middle, and three red stakes hold him. Each strand has a tag, which says what it needs and has a slot for each die.
2. Without picking up a die, click the tag "sum 10". That chalks its strand as part of your plan. The page draws in red a path that the plan would leave, and the plan reads "The red path would still hold him. Your plan lacks 2 dice so far."
3. Chalk "odd", "sum 6" and "sum 16" too. The plan now reads "This cut would free him. It lacks 10 dice, and you have 20 bites left."
4. Click a die, and the strands that take it glow. Click one of those to bite it, or drag the die there. Your dice are new in every game, so the chalked strands may not take them yet.
5. Bite with a second die if you like, and press the button that ends the turn. Go on until every path from the lion to a stake is cut.

By keyboard, 1, 2 and 3 pick up a die, Tab and Enter place it, and Escape puts it down. R rerolls, and N ends the turn. "New net" offers nets of three sizes, and "Share" copies a link to the net that you're on.

## The rules

A sentence that begins "The owner decided" settles a question that the brief in SPEC.md left open.

### Turns and bites

- The lion is free, and you win, as soon as no unbroken path joins him to a stake. You lose if he's still held when the tenth turn ends.
- Each turn you roll three dice, and may place two. Each die that you place is a *bite*, and it never moves again. With three bites a turn, the tests' bot won nearly every game with turns to spare.
- A strand takes its dice in any order, and snaps when its slots are full. It refuses a die that would leave it impossible to finish. A run doesn't wrap from 6 to 1.
- You have three rerolls for the whole game. Each throws all of this turn's dice that you haven't placed.
- A reroll or an end of turn is ignored for half a second after a throw, so that a double click can't spend two.
- Choosing a strand while you hold no die chalks it, or rubs its chalk off. The chalked strands are your plan. The page draws in red a path that the plan would leave, or says that it leaves none.
- A strand that lies on no path from the lion to a stake is *slack*, and fades. Some are slack from the start, where a stake is tied to the lion only by way of other stakes, as in great-690.

### Stars and the record

- A *cut* is a set of strands whose breaking frees the lion. Its price is the number of slots that are printed on its tags, whatever bites or tar they have.
- If you win, your cut is the cheapest among the strands that you broke, so bites outside it don't count against you. A cheapest cut of the net earns three stars, one within two dice of that earns two, and any other earns one.
- If you lose, the ending shows your nearest cut, and how many dice you were short. That's the cut without tar that has the fewest empty slots, or the cheapest of several that tie.
- A fresh net's cheapest cut takes 10 to 17 dice. It's never one of the three plain circles: beside the lion, between the rings or at the stakes.
- "Retry this net" gives the same net with new dice, and "Next net" gives a fresh one of the same size.
- The record under "New net" counts the finished games of each size, including retries, and not those that were given up. Any win counts as freed.
- A result that can't be saved to the record is saved with the next one, unless the page is reloaded first. The owner decided that it gets no warning.

### The trapper

The trapper tars strands. A tarred strand takes no die and no chalk, and loses any chalk that it had. It holds the lion for good, so the red path may run along it.

His rules use two terms. The *shortfall* is the fewest empty slots on any cut that uses no tarred strand. You have a *way out* while that's no more than the bites left in the game. Whenever strands tie, he takes the one that Tab reaches first.

1. As he arrives, he tars the first strand beside the lion that some cheapest cut does without. He passes over a strand that has a die. The owner decided that he may not raise the shortfall then, so he also passes over one whose tar would. If that leaves none, he tars nothing.
2. As each of turns 1 to 9 begins, he eyes one untarred strand that has no die. Of those whose tarring would raise the shortfall but leave a way out, it's the one that would raise it most. If there's none, he eyes nothing.
3. One die on that strand saves it, and he eyes no other that turn.
4. Otherwise he tars it as the turn ends, unless that would leave no way out in the turns to come. Then he holds back.

A first visit has no trapper. There are three ways to bring him, and he then stays to the end of the game.

- Tick "With the trapper" under "New net", and he arrives before turn 1 of the net that you choose. The box starts as the current game is.
- Open a link such as ?net=great-5-trapper, and he arrives before turn 1, on the strands of great-5.
- Press "Call the trapper into this game" under "New net", which is there on turns 1 to 5 of a game that has no trapper and isn't over. The button pays no heed to the box, and closes the dialog. He arrives at once, and eyes nothing until the next turn. The call costs no bite, reroll or turn, and changes no die in your hand or still to come. So that a double click can't make a move, it puts a held die back, and is followed by the same half-second pause as a throw.

However he came, it's then one of his games. "Share" and "Next net" keep him, and "Retry this net" has him tar afresh from before turn 1. The record counts his games apart, and its lines follow the box.

You can see what he's doing in three places.

- A tarred strand is black, drips, and has its slots crossed out. It looks like that even if it's slack too, and tar makes no other strand slack.
- He's on the board only while he eyes a strand. Its tag has an orange rim, and a dotted line joins him to it.
- His line under the dice says what he eyes. It tells of his first tar for the rest of that turn. It tells of a later tar, or of a holding back, for all of the next turn. A bite that puts him off replaces that news.

### Saving and links

- Each tab has its own game. A reload or Back keeps all of it, including the dice to come, the tar and the trapper's eye. The owner decided that closing a tab ends its game.
- The owner decided that cheating doesn't matter in a solo game. A copied tab has the same dice to come, so a player can look ahead there, and an edited save can do more.
- The owner decided that play goes on when a save fails. The page says "This game can't be saved, so reloading will lose it." for ten seconds, and again only if a save has worked since. A reload or Back then shows the latest move or a fresh net, and never an earlier moment of that game. If storage is still full, the fresh net gets its own warning. Once a save works again, a reload carries on as usual.
- A link holds a net's size and number, and whether it has the trapper. It always opens the same net, with new dice. A damaged link is ignored.
- A game is *under way* if it isn't over and has a placed die, a reroll, an ended turn or chalk. The trapper's arrival doesn't count. "New net" warns before you give up such a game.
- The owner decided that a link asks before it replaces a game under way, even if it names the same net. Otherwise it opens at once. "Keep my game", Escape or a reload leaves the game exactly as it was, and uses up the link. No key makes a move while it asks, and neither answer changes the record.
- The owner decided that a link may lose a game that can't be saved, as a reload does, and that the browser's "Leave site?" isn't used.

### What the page shows

- The picture has no false ties. Each knot and stake is at least half a knot's width clear of the others, of the lion's noose, and of the rope and the tag of every strand that isn't tied to it.
- The mouse and the trapper stand clear of every tag and of each other. In a crowded spot either may stand on a knot or a stake. The owner decided that the trapper may do so.
- The page fits any window from 320 by 320 up, though it may scroll down. Every control fits its width, and a full-size tag is at least 24 pixels high. So that a sideways phone needn't scroll, tags may be smaller in a window that's at least 640 wide and at most 450 high.
- There's a wide board and an upright one. In a window that's upright or under 640 wide, the upright board goes above the dice, and if the window is at most 800 high the hunters move up beside the title. In any other window the board is beside the dice, and is the wide one unless that would make its tags too small. Changing the window changes nothing in the game.
- A high-contrast theme colors the words and buttons, and its highlight marks the chosen cut. The board keeps its own colors, on a plain ground and with darker slots. Whatever can be told apart without the theme can be told apart with it.
- A screen reader is told each strand's ends, need, dice, chalk and tar. The owner decided that only the picture shows which strands make up a cut or the red path.

## What's proved, and what's only tested

    stet prove              # proves the claims
    stet test --scripts     # runs the tests, some of them in Chromium

### Proved

These hold for every net and every roll, with the trapper or without. The files are in site/src/rules, except for night.stet and opening.stet in site/src.

- The lion is free exactly when no unbroken path joins him to a stake. (freedom.stet, game.stet)
- Placed dice never move. A bite takes one die from your hand to the strand that you chose, and no move takes a die off a strand or changes the net. (game.stet, night.stet)
- A strand is broken exactly when its dice meet its need. Unless it's tarred, it takes any die that could help to finish it, and no bite can leave it impossible to finish. (need.stet, game.stet)
- A turn has at most two bites, and a game at most three rerolls. You lose when the tenth turn ends with the lion still held, and no move changes a game that's over. (game.stet)
- The dice are as fair as Stet's `Random.below`, which is assumed to be fair. Every new game or retry gets new rolls, each is drawn by itself among six faces, and none is used twice. (night.stet, game.stet)
- A plan has a red path exactly when it wouldn't free the lion. That path joins him to a stake by strands that are neither broken nor chalked. The dice that a plan lacks are the empty slots on its strands. (outlook.stet)
- A fresh net holds the lion, and its cheapest cut takes 10 to 17 dice, which is fewer than any plain circle. That's checked on every net, which is drafted again until it passes. (weave.stet)
- The cheapest cut frees the lion, and no cut has a lower price. Bites and tar don't change which it is. (cuts.stet, verdict.stet)
- A winner's cut and stars, and a loser's nearest cut and dice short, are as "Stars and the record" says. A loss earns no star. (verdict.stet)
- The trapper tars, eyes and holds back just as his four rules say, with ties going to the lowest-numbered strand. (trapper.stet, game.stet)
- Tar never takes away your last way out, though you may still not roll the dice that it needs. No strand ever has both tar and a die, and tar never comes off. After his first, he tars only a strand that he has eyed all turn, and only as the turn ends. (game.stet)
- No tarred strand has chalk. Ending a turn or calling him takes chalk off no other strand. (night.stet)
- He can be called exactly on turns 1 to 5 of a game that has no trapper and isn't over, and eyes nothing that turn. The call costs no bite, reroll or turn, changes no die, and doesn't make a game under way. (game.stet, night.stet)
- He joins a game that has begun only if he's called, and he never leaves one. A retry has him exactly when the last game did, and starts his tarring afresh. (game.stet, night.stet)
- If the page reads a saved game that's under way, it starts with that game, even when it's opened by a link. (opening.stet)
- The rules never crash on a bite, a reroll, the end of a turn, a call to the trapper or the closing comparison. (game.stet, verdict.stet)

Apart from the last, these say that an answer is right if one comes, and not that it will. They cover the game, and not the picture of it.

### Checked as the page runs

A saved game is checked against the claims of `Game` and `Night` as it's read, and gives way to a fresh one if it breaks any. Its hand has to be what's left of its latest throw, and its bites have to fit their strands and its turns. Its net has to hold the lion and be no larger than its size allows. Its chalk and tar have to be on that net, and its tar has to be on strands that have no dice or chalk, and leave some cut. Its net isn't compared with the one that its number names, nor its tar with what the trapper would have chosen.

### Only tested

- All that the page draws and says is only tested, and so is how clicks, drags and keys become moves. Clicks are tried on every strand of a full net of each size, and the example above is a test too.
- Saving, its warning, reading a save and telling whether a game is under way are only tested. So it's tested, and not proved, that a reload or Back takes back no move, and that a link asks before it replaces your game.
- Tests check that "Share" names the net that you're on, and that a link opens the net that it always has. link.tests has digests of 150 of the first release's nets. A save from that release and an earlier record are opened too.
- Tests check that the box, the button, "Next net" and a link bring the trapper when they should, that the game is then his, and that Tab reaches the strands in the order of their numbers. His rules are also compared with a slow model on random tangles, both from the start and when he's called.
- The record is tried with a loss and each number of stars on each size, and with a win and a loss against the trapper.
- Which strands are slack is tried on random tangles.
- Tests check that some draft of a net passes, and that the net has several stakes and can be won with real rolls. A bot that always sees the quickest cut wins about nine in ten of the largest nets. Against the trapper, whose eye it ignores, it wins a little over half.
- On a sample of nets, tests check that there are no false ties, tags don't overlap, ropes don't cross, and no rope passes under the middle of another strand's tag. The layout tries up to 200 arrangements, and would use the last if none were clear. slow/every_net.stet has tried all 2,999,997 nets on both boards, as native code, and found none of those faults.
- Where the mouse and the trapper stand is tested on a sample too. In a run over 5,000 of the largest nets, 99 spots in 100 were within half a tag's height of their own tag, and the farthest was about two tags' heights away.
- The size of tags and the place of each control are tested in 112 windows from 320 by 320 to 1024 by 801, with a touch screen and without. Four sideways phones show all the controls without scrolling. So does one of 375 by 667, where the board is at least 416 pixels high and "New net" shows all its buttons.
- High-contrast themes are tested by Chromium's emulation of a dark one and a light one, at 1280 by 800. test/contrast.mjs measures the contrast of words and slots, and checks that each state that shows without the theme shows with it.

## Known limits

- Stet's pages are experimental, and this one has been tried only in Chromium. Touch screens and contrast themes were emulated, and nothing checks what the sounds are like.
- A tag's corner can clip another strand's rope, as one "sum 5" does on the wide board of net-36348.
- A large minimum font size in the browser cuts off a tag's words.
- A default font size of 24 can push buttons off a phone. At 390 pixels wide, the ending's "Next net" runs off the right edge. On a narrower phone the dice also shrink until they're hard to pick up.
- At 375 by 667, a touch screen's larger "Clear", or a wider font than the tests', may shrink the board a little.
- If the browser prerenders a link, a reload before the first move gives another net.
- On a Russian keyboard layout, N doesn't end the turn and R doesn't reroll.

## The code

| In site/src | What it has |
|-|-|
| rules/ | The rules, the trapper, the making of nets and the search for cuts, with no vars or views |
| board/ | Where knots and tags lie, and where the mouse and the trapper stand. faults.stet is the tests' check of that |
| night.stet | Dealing a game, and what a tab saves |
| play.stet | The game on the table, and the moves that the views call |
| opening.stet | Which game the page opens on |
| saving.stet | Reading and writing the save, and what happens when that fails |
| back.stet | Catching up when Back wakes the page |
| link_question.stet | Asking before a link replaces a game |
| page_layout.stet | The page's four layouts, the choice of board, and the window sizes for each |
| views/ | The markup, each file with its own styles |
| helpers.tests | What the page's tests share |

`stet release` writes the site to site/dist.

Links rely on rules/weave.stet, so it has to go on making the same net from each size and number. If a number or a step of the board's layout changes, run slow/every_net.stet again, since a net that jams may be one in 20,000. Build it with `stet build slow/every_net.stet -o tmp/every_net`, and allow it over an hour.

The page uses Stet's look, icons, dialog, toasts and shortcuts. It leaves these parts:

- extra/sortable reorders lists, and a die here goes once to a spot on a picture.
- extra/data_table has nothing to show, since the record is one line on each size's button.
- extra/zoomable would take the drags and double clicks over a board where a stray tap can't be undone. The net is laid out afresh for an upright or narrow window instead.
- Tooltips would cover neighboring tags. Choosing a strand spells out its need under the dice, which works by touch too.
