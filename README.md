# Gnaw the Lion Free

A solo dice game on a rope net. You're the mouse, and you have ten turns to cut every path from the lion to the stakes. The ending compares your cut with the cheapest one that you could have chosen. If you like, a trapper tars the net as you go.

It's a page of HTML and SVG, written in Stet. Stet's pages are experimental, and this one has been tried only in Chromium.

    stet run --watch    # serves the page, and needs Node 22.15 or later
    stet test           # runs the tests, some of them in Chromium. With --scripts, those of contrast themes too
    stet prove          # proves the claims
    stet release        # writes the site to site/dist

## Decided by the owner

- **When a save fails, play goes on.** The page says "This game can't be saved, so reloading will lose it.", once, and again only if a save has worked since. A reload or Back then shows the latest move or a fresh net, and never an earlier moment of that game. Once a save works again, a reload carries on as usual.
- **A link asks before it replaces a game under way,** even if it names the same net. That's a game that isn't over and has a placed die, a reroll, an ended turn or chalk, which is just when "New net" warns. "Keep my game", Escape or a reload leaves it exactly as it was, and uses up the link. No key makes a move meanwhile, and neither answer changes the record. Otherwise a link opens at once, and a damaged one is ignored.
- **A link may lose a game that can't be saved,** as a reload does. The browser's "Leave site?" isn't used.
- **Closing a tab ends its game.**
- **Cheating doesn't matter in a solo game.** A copied tab has the same dice to come, so a player can look ahead there, and an edited save can do more.
- **A called trapper may not raise the shortfall.**
- **The trapper may stand on a stake** in a crowded spot.
- **A result that can't be saved to the record gets no warning.**
- **A screen reader isn't told which strands make up a cut or the red path.** Only the picture shows those. It's told each strand's ends, need, dice, chalk and tar.

## How to play

- **Bite.** Each turn you roll three dice, and may place two. Drag a die to a strand, or click one and then the other. A strand's tag says what it needs, and it snaps when its slots are full.
- **Reroll.** You have three for the whole game. Each throws all of this turn's dice that you haven't placed.
- **Plan.** Click strands while you hold no die to chalk them. The page draws in red a path that your plan would leave, or says that it leaves none.
- **Score.** A cheapest cut earns three stars, one within two dice of that earns two, and any other earns one. Bites outside your cut don't count against you.

By keyboard, 1, 2 and 3 pick up a die, Tab and Enter place it, R rerolls and N ends the turn. "New net" has three sizes, and "Share" copies a link to the net that you're on.

## The trapper

Tick "With the trapper" under "New net" to play against him, or call him into the game that you're playing. No die fits a strand that he has tarred. The *shortfall* is the fewest empty slots on any cut that uses no tarred strand, and there's a *way out* while that's no more than the bites left in the game. Ties go to the strand that Tab reaches first.

1. Before turn 1, he tars the first strand beside the lion that some cheapest cut does without.
2. As each of turns 1 to 9 begins, he eyes one untarred strand that has no die. Of those whose tarring would raise the shortfall but leave a way out, it's the one that would raise it most. If there's none, he eyes nothing.
3. One die on that strand saves it, and he eyes no other that turn.
4. Otherwise he tars it as the turn ends, unless that would leave no way out in the turns to come. Then he holds back.

- A tarred strand loses its chalk and takes none, though the red path may run along it.
- The cheapest cut and the stars ignore tar. A loser's nearest cut uses no tarred strand, and the dice short are the shortfall.
- The box starts as the current game is. His games are counted apart, and the record's lines follow the box.
- "Retry this net" and "Next net" keep him, and a retry starts his tarring afresh. His first tar alone doesn't make a game under way.
- A link such as ?net=great-5-trapper has him, on the strands of great-5. A reload or Back keeps the tar and his eye.
- A first visit, and old saves, links and records, have no trapper.

### Calling him

On turns 1 to 5 of a game that has no trapper and isn't over, "New net" has a button, "Call the trapper into this game". It pays no heed to the box, and closes the dialog.

- He arrives at once and makes his first tar, by rule 1. He passes over a strand that has a die, or whose tar would raise the shortfall. If that leaves none, he tars nothing.
- He eyes nothing for the rest of that turn. From the next he plays as usual, and he stays to the end.
- It costs no bite, reroll or turn, and changes no die in your hand or still to come. It doesn't by itself make a game under way.
- From then on it's one of his games, for the box, the record, "Share", "Retry this net", "Next net", a reload and Back.

## What the page shows

- **No false ties.** On either board, each knot and stake is at least half a knot's width clear of the others, of the lion's noose, and of the rope and the tag of every strand that isn't tied to it.
- **Any window from 320 by 320 up.** Every control fits its width, and a full-size tag is at least 24 pixels high, though the page may scroll down. So that a sideways phone needn't scroll, tags may be smaller in a window that's at least 640 wide and at most 450 high.
- **Two boards.** In a window that's upright or under 640 wide, the upright board goes above the dice. Otherwise the board is beside them, and is the wide one unless that would make its tags too small. Changing the window changes nothing in the game.
- **A high-contrast theme** colors the words and buttons, and its highlight marks the chosen cut. The board keeps its own colors, on a plain ground and with darker slots. Whatever can be told apart without the theme can be told apart with it.

## The rules that it keeps

### Proved

These hold for every net and every roll, with the trapper or without. The files are in site/src/rules, except for night.stet and play.stet in site/src.

**Playing**

- The lion is free exactly when no unbroken path joins him to a stake. (freedom.stet, game.stet)
- Placed dice never move. A bite takes one die from your hand to the strand that you chose, and no move takes a die off a strand or changes the net. (game.stet, night.stet)
- A strand is broken exactly when its dice meet its need. Unless it's tarred, it takes any die that could help to finish it, and no bite can leave it impossible to finish. (need.stet, game.stet)
- A turn has at most two bites, and a game at most three rerolls. You lose when the tenth turn ends with the lion still held, and no move changes a game that's over. (game.stet)
- The dice are fair. Every new game or retry gets new rolls, each is drawn by itself among six faces, and none is used twice. (night.stet, game.stet)
- A plan has a red path exactly when it wouldn't free the lion. That path joins him to a stake by strands that are neither broken nor chalked. The dice that a plan lacks are the empty slots on its strands. (outlook.stet)
- A fresh net holds the lion, and its cheapest cut takes 10 to 17 dice. That's fewer than a plain circle beside the lion, between the rings or at the stakes. (weave.stet)
- If the page reads a saved game that's under way, it starts with that game, even when it's opened by a link. (play.stet)
- The rules never crash on a bite, a reroll, the end of a turn, a call to the trapper or the closing comparison. (game.stet, verdict.stet)

**The ending**

- The cheapest cut frees the lion, and no cut needs fewer dice by its strands' printed counts. Bites and tar don't change which it is. (cuts.stet, verdict.stet)
- If you win, your cut is the cheapest one among the strands that you broke. (verdict.stet)
- If you lose, your nearest cut is the one without tar that has the fewest empty slots, and you're that many dice short. If several tie, it's the cheapest of them. (verdict.stet)
- Your cut is totaled by printed counts too. A win earns the stars that "Score" gives above, and a loss earns none. (verdict.stet)

**The trapper**

- He tars, eyes and holds back just as his four rules say. Ties go to the lowest-numbered strand, and that Tab reaches it first is only tested. (trapper.stet, game.stet)
- Tar never takes away your last way out. His first tar doesn't raise the shortfall, even when he's called, and each later one leaves you enough bites for some cut. You may still not roll the dice that it needs. (game.stet)
- No strand ever has both tar and a die, and tar never comes off. After his first, he tars only a strand that he has eyed all turn, and only as the turn ends. (game.stet)
- He can be called exactly on turns 1 to 5 of a game that has no trapper and isn't over. He then tars as "Calling him" says, and eyes nothing that turn. (game.stet, trapper.stet)
- Calling him costs no bite, reroll or turn, and changes no die in your hand or still to come. It doesn't by itself make a game under way. (game.stet, night.stet)
- He joins a game that has begun only if he's called, and he never leaves one. A retry has him exactly when the last game did, and starts his tarring afresh. (game.stet, night.stet)
- No tarred strand has chalk. Ending a turn or calling him takes chalk off no other strand. (night.stet)

### Where the proofs stop

- They cover the game, and not the picture of it. Drawing the net, wording its tags and messages, and turning clicks into moves are only tested.
- Saving, reading a save and telling whether a game is under way are only tested. So it's tested, and not proved, that a reload or Back takes back no move, and that a link asks before it replaces your game.
- Apart from the rule about crashes, they say that an answer is right if one comes, and not that it will. A fresh net is drafted again until it passes a check, which runs on every net, and that some draft passes is only tested.
- The dice are as fair as Stet's `Random.below`, which is assumed to be fair.

### Checked at run time

A saved game is checked against the claims of `Game` and `Night` as it's read, and gives way to a fresh one if it breaks any. Its hand has to be what's left of its latest throw, its bites have to fit their strands and its turns, its net has to hold the lion and be no larger than its size allows, and its chalk has to be on that net. Its tar has to be on strands of the net that have no dice or chalk, and leave some cut.

A save has the dice to come in it. Its net isn't compared with the one that its number names, nor its tar with what the trapper would have chosen.

### Only tested

- All that the page draws and says, and how clicks, drags and keys become moves. Clicks are tried on every strand of a full net of each size.
- That the box, "Next net" and a link bring the trapper when they should, and what his line says. His rules are also compared with a slow model, on random tangles, both from the start and when he's called.
- That the button that calls him shows when it should, and that the game is then his for the box, the record, "Share", a reload and Back.
- What counts as a game under way.
- That the mouse and the trapper stand on the board, clear of every tag and of each other. In a run over 5,000 of the largest nets, 99 spots in 100 were within half a tag's height of their own tag, and the farthest was about two tags' heights away.
- That the page needs no scrolling at 375 by 667, where the board is at least 416 pixels high. A touch screen's larger "Clear", or a wider font than the tests', may shrink the board a little. "New net" shows all its buttons there too, with a touch screen or without.
- The size of tags and the place of each control, in 112 windows from 320 by 320 to 1024 by 801, with a touch screen and without. Four sideways phones show all the controls without scrolling. These use the browser's usual font sizes, and a large minimum font size can cut off a tag's words (REVIEWS.md).
- High-contrast themes, by Chromium's emulation of a dark one and a light one at 1280 by 800. test/contrast.mjs measures the contrast of words and slots, and that each state that shows without the theme shows with it. No real theme has been tried.
- Which strands are slack, which is tried on random tangles.
- That a link replaces a saved game under way only if the player agrees.
- That "Share" names the net that you're on, which is tried on each size.
- That a link opens the net that it always has. link.tests has digests of 150 of the first release's nets.
- That a fresh net has several stakes, and can be won with real rolls. A bot that always sees the quickest cut wins about nine in ten of the largest nets. Against the trapper, whose eye it ignores, it wins a little over half.
- That there are no false ties, tags don't overlap, and ropes don't cross. No rope passes under the middle of another strand's tag, but one may clip its corner. The layout tries up to 200 arrangements, and would use the last if none were clear.
- The tests try a sample of nets. slow/every_net.stet tries all 2,999,997 on both boards, as native code, and finds none of those faults. It takes over an hour. Build it with `stet build slow/every_net.stet -o tmp/every_net`, and run it again if layout.stet changes, since a net that jams may be one in 20,000.
- Saving and its warning, and that no reload or Back returns a placed die to the hand.
- The record, which is tried with a loss and each number of stars on each size, and with a win and a loss against the trapper.
- Nothing checks what the sounds are like.

## Choices that the brief left open

- Three dice and two bites a turn. With three bites, the bot won nearly every game with turns to spare.
- A strand takes its dice in any order. A run doesn't wrap from 6 to 1.
- The cheapest cut is never one of the three plain circles: beside the lion, between the rings or at the stakes.
- Each tab has its own game, which survives a reload with the same dice to come.
- The warning of a failed save shows for ten seconds. A page that's loaded while storage is still full warns once too, since its fresh net can't be saved either.
- A link or a retry gives the same net with new dice. A link holds only a size and a number, so weave.stet has to go on making the same net from them.
- A stake may be tied to the lion only by way of other stakes. Its strands are then slack from the start, as in great-690.
- The trapper is on the board only while he eyes a strand. Its tag has an orange rim, and a dotted line joins him to it. In a crowded spot he or the mouse may stand on a knot or a stake.
- His line tells of a tar or a holding back for all of the next turn, unless a bite puts him off. When he's called, it tells of his first tar for the rest of that turn. If he tars nothing, it says only that he eyes nothing.
- Calling him puts a held die back in the hand, and a reroll or an end of turn is ignored for half a second, as after a throw. A double click on his button could otherwise make a move.
- A tarred strand is black, drips, and has its slots crossed out. It looks like that even if it's slack too. Tar makes no other strand slack.
- When the net is above the dice, in a window up to 800 pixels high, the hunters move up beside the title, which leaves the net its room.
- The record counts finished games, including retries, and not those that were given up. Any win counts as freed. A result that can't be saved is saved with the next one, unless the page is reloaded first.

## The code

| In site/src | What it has |
|-|-|
| rules/ | The rules, the trapper, the making of nets and the search for cuts, with no vars or views |
| board/ | Where knots and tags lie, and where the mouse and the trapper stand. faults.stet is the tests' check of that |
| night.stet | Dealing a game, and what a tab saves |
| play.stet | The game on the table, and the moves that the views call |
| views/ | The markup, each file with its own styles |

It uses Stet's look, icons, dialog, toasts and shortcuts. It leaves these parts:

- extra/sortable reorders lists, and a die here goes once to a spot on a picture.
- extra/data_table has nothing to show, since the record is one line on each size's button.
- extra/zoomable would take the drags and double clicks over a board where a stray tap can't be undone. The net is laid out afresh for an upright or narrow window instead.
- Tooltips would cover neighboring tags. Choosing a strand spells out its need under the dice, which works by touch too.
