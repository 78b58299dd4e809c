import json
import test_tabs { BrowserTab, css, open_blank_tab, wait }
import ./board/point { Point }
import ./night { Night }
import ./rules/game { Game, roll_count }
import ./rules/moves { Move }
import ./rules/need { Face }
import ./rules/samples { sample_game }
import ./rules/weave { Level, NetNumber, weave }

// For tests that draw a place in the hand, or a strand of the sample net.
pub type Place = Int where 0 <= it < 3
pub type SampleStrand = Int where 0 <= it < 7

pub fn make_move(edit night: Night, move: Move) -> Bool {
  match move {
    :bite(place, strand) => night.bite(place, strand)
    :reroll => night.reroll()
    :end_turn => night.end_turn()
  }
}

// Opens the page on the net in rules/samples.tests, with dice that come up as given.
pub fn open_sample(rolls: [Face]) -> BrowserTab { open_night(Night(:snare, 1, sample_game(rolls))) }

pub fn open_trapped(rolls: [Face]) -> BrowserTab {
  open_night(Night(:snare, 1, sample_game(rolls, has_trapper: true)))
}

// The same, on a net that a link can name.
pub fn open_woven(level: Level, number: NetNumber, rolls: [Face]) -> BrowserTab {
  game = Game(weave(level, number), List.filled_by(roll_count, at => rolls.get(at) else 4))
  open_night(Night(level, number, game))
}

pub fn open_night(night: Night) -> BrowserTab {
  tab = open_blank_tab()
  tab.store(:tab, "night", json.encode(night))

  // Sound needs a real browser, which is much slower than the simulated one.
  tab.store(:local, "sound", "false")
  tab.visit("/")
  tab
}

// Opens a link in a window of this size.
pub fn open_window(name: Str, width: Int, height: Int, has_touch: Bool = false) -> BrowserTab {
  tab = open_blank_tab()
  if has_touch { tab.add_touch_screen() }
  pose(tab, width, height)
  tab.store(:local, "sound", "false")
  tab.visit("/?net={name}")
  tab
}

// Sizes a tab and stills its motion, so that what's in it can be measured at once.
pub fn pose(tab: BrowserTab, width: Int, height: Int) {
  tab.set_reduced_motion(true)
  tab.resize(width, height)
}

pub fn saved_night(tab: BrowserTab) -> Night {
  json.decode<Night>(tab.stored(:tab, "night") else "")
}

// After Back, a browser may wake the page as it was left, though a later visit in the same tab has
// played on and saved.
pub fn go_back(tab: BrowserTab, later_save: Str?) {
  tab.hide()
  tab.store(:tab, "night", later_save, is_heard: false)
  tab.show()
}

pub fn tag(strand: Int) -> Text { css("#strand-{strand}") }
pub fn die(place: Int) -> Text { css("#die-{place}") }

pub fn bite(tab: BrowserTab, place: Int, strand: Int) {
  tab.click(die(place))
  tab.click(tag(strand))
}

pub fn end_turn(tab: BrowserTab) {
  tab.click(css("#end-turn"))
  wait(1s)
}

pub fn click_move(tab: BrowserTab, move: Move) {
  match move {
    :bite(place, strand) => bite(tab, place, strand)
    :reroll => tab.click(css("#reroll"))
    :end_turn => tab.click(css("#end-turn"))
  }
}

pub fn advice(tab: BrowserTab) -> Text { tab.texts(css(".advice")).join("") }
pub fn plan_text(tab: BrowserTab) -> Text { tab.texts(css(".planner p")).join("") }

// "New net" and a link's question warn in the same words.
pub fn warns_of_giving_up(tab: BrowserTab) -> Bool {
  tab.is_visible("This gives up the game that you're playing.")
}

// The record has a line for each size of net under "New net", which this leaves open.
pub fn record_lines(tab: BrowserTab) -> List<Text> {
  if tab.count(css(".picker")) == 0 { tab.click("New net") }
  tab.texts(css(".level small"))
}

// The dice are read by counting their pips, and a gap counts as 0.
pub fn hand(tab: BrowserTab) -> List<Int> {
  List.filled_by(3, place => tab.count(css("#die-{place} circle")))
}

pub fn dice_on(tab: BrowserTab, strand: Int) -> List<Int> {
  slots = List.filled_by(
    3,
    slot => tab.count(css("#strand-{strand} .filled:nth-child({slot + 1}) circle")),
  )
  slots.filter(pips => pips > 0)
}

// Expects the page to show this night's dice, turn and rerolls.
pub fn expect_game(tab: BrowserTab, latest: Night) {
  expect tab.count(css(".filled")) == latest.game.dice_placed()
  for at, dice in latest.game.bites {
    expect dice.is_empty() or dice_on(tab, at) == dice.map(face => Int(face))
  }

  expect tab.is_visible("Turn {latest.game.turns_done + 1} of 10")
  if latest.game.status() != :playing { return }
  expect tab.is_visible("Reroll ({latest.game.rerolls_left} left)")
}

// No woven net is as small as the sample.
pub fn shows_fresh_net(tab: BrowserTab) -> Bool {
  tab.count(css(".tag")) > 7 and tab.count(css(".filled")) == 0 and tab.is_visible("Turn 1 of 10")
}

// The two ends of a strand's rope, in the picture's own units.
pub fn rope_ends(tab: BrowserTab, strand: Int) -> (Point, Point) {
  line = tab.attribute(css("#rope-{strand} .cord"), "d") else ""
  ["M", x, y, "L", far_x, far_y] = line.split(' ').list() else panic("a rope isn't a line")
  (read_point(x, y), read_point(far_x, far_y))
}

fn read_point(x: Str, y: Str) -> Point {
  Point(
    x.to_float() else panic("{x} isn't a number"),
    y.to_float() else panic("{y} isn't a number"),
  )
}

pub fn expect_tags_on_their_ropes(tab: BrowserTab) {
  ropes = tab.bounding_boxes(css(".strand"))
  for at, box in tab.bounding_boxes(css(".tag")) {
    (x, y) = (box.x + box.width / 2.0, box.y + box.height / 2.0)
    expect -1.0 < x - ropes[at].x < ropes[at].width + 1.0
    expect -1.0 < y - ropes[at].y < ropes[at].height + 1.0
  }
}
