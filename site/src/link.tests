import codec
import json
import sha256
import test_tabs { BrowserTab, css, open_tab, wait }
import ./helpers {
  SampleStrand, bite, dice_on, end_turn, go_back, hand, make_move, open_night, open_sample,
  record_lines, saved_night, tag, warns_of_giving_up,
}
import ./night { Night }
import ./rules/moves { Move }
import ./rules/need { Pattern }
import ./rules/net { End }
import ./rules/samples { sample_game }
import ./rules/weave { weave }

test "a net's name reads back" (level: Level, number: NetNumber, has_trapper: Bool) {
  expect parse(write(level, number, has_trapper)) == Link { level, number, has_trapper }
}

// These spell a net without the page's words or its saved form, so that those are free to change.
fn spell_end(end: End) -> Text {
  match end {
    :lion => "L"
    :knot(id) => "k{id}"
    :stake(id) => "s{id}"
  }
}

fn spell_pattern(pattern: Pattern) -> Text {
  match pattern {
    :exactly(face) => "face{face}"
    :odd => "odd"
    :even => "even"
    :low => "low"
    :high => "high"
    :alike => "alike"
    :run => "run"
    :total(total) => "total{total}"
  }
}

// A digest of every strand of the nets that these links open.
fn fingerprint(size: Str, first: Int, last: Int) -> Text {
  var spelled = ""
  for linked in first..=last {
    named = parse("{size}-{linked}") else panic("a link no longer opens")
    for strand in weave(named.level, named.number) {
      spelled.add("{spell_end(strand.from)} {spell_end(strand.to)} ")
      spelled.add("{strand.need.count} {spell_pattern(strand.need.pattern)}\n")
    }
  }

  codec.hex(sha256.sha256(spelled)[..6])
}

// These come from the first release. If one changes, links that people have shared open other nets.
// So don't update it: give the new nets a new name in the link.
test fingerprint {
  "snare", 1, 40            => "ffefe5b8b117"
  "net", 1, 40              => "c352b456b281"
  "great", 1, 40            => "fad99fb6e0b0"
  "snare", 999_990, 999_999 => "b993ad36d493"
  "net", 999_990, 999_999   => "d6c2769cb24a"
  "great", 999_990, 999_999 => "422450d6034f"
}

test "the page opens the net that a link has always opened" with test_tabs {
  (level, number) = (each(Level.snare, Level.net, Level.great), NetNumber(each(1, 999_999)))
  tab = open_tab("/?net={write(level, number)}")
  expect saved_night(tab).game.strands == weave(level, number)
}

test "a friend who follows a shared link gets the same net, from its first turn" with test_tabs {
  mine = open_tab("/")
  end_turn(mine)
  mine.click("Share")
  (_, some(query)) = (mine.copied() else "").cut('?') else panic("no link was copied")
  friend = open_tab("/?{query}", browser: "friend")
  expect friend.texts(css(".need")) == mine.texts(css(".need"))
    and friend.is_visible("Turn 1 of 10")
}

// Presses "Share", and has a friend open the link in a browser of their own. Gives the link's
// query.
fn share_with_friend(mine: BrowserTab) -> Text {
  mine.click("Share")
  (_, some(query)) = (mine.copied() else "").cut('?') else panic("no link was copied")
  friend = open_tab("/?{query}", browser: "friend")
  expect friend.texts(css(".need")) == mine.texts(css(".need"))
  expect saved_night(friend).game.strands == saved_night(mine).game.strands
  query
}

test "a shared link names the net that you're on, whatever its size and number" with test_tabs {
  name = "{each("snare", "net", "great")}-{each(1, 5, 123_456, 999_999)}{each("", "-trapper")}"
  expect share_with_friend(open_tab("/?net={name}")) == "net={name}"
}

test "a shared link follows the choice of a new net" with test_tabs {
  tab = open_tab("/?net=net-5")
  expect share_with_friend(tab) == "net=net-5"
  size = each("snare", "net", "great")
  tab.click("New net")
  tab.click(css("#level-{size}"))
  expect share_with_friend(tab).starts_with("net={size}-")
}

test "a shared link names the game that was kept, or the link that was opened" with test_tabs {
  (answer, name) = each(("Keep my game", "snare-7"), ("Open the link", "great-5"))
  tab = open_tab("/?net=snare-7")
  tab.click(tag(0))
  tab.visit("/?net=great-5")
  tab.click(answer)
  expect share_with_friend(tab) == "net={name}"
}

fn follow_link_after_a_bite() -> BrowserTab {
  tab = open_sample([5, 2, 6, 1, 3, 5])
  bite(tab, 0, 6)
  tab.visit("/?net=great-5")
  expect warns_of_giving_up(tab) and tab.is_focused("Keep my game") and dice_on(tab, 6) == [5]
  tab
}

fn expect_start_of_great_5(tab: BrowserTab) {
  expect not warns_of_giving_up(tab) and tab.address() == "/"
  expect tab.is_visible("Turn 1 of 10") and tab.is_visible("Reroll (3 left)")
  expect tab.count(css(".stake")) == 5 and tab.count(css(".filled, .chalked")) == 0
  expect saved_night(tab).game.strands == weave(:great, 5)
}

fn expect_empty_record(tab: BrowserTab) {
  expect record_lines(tab) == List.filled(3, "No games finished yet")
}

type Refusal = button | escape | reload

fn keep_game(tab: BrowserTab, refusal: Refusal) {
  match refusal {
    :button => tab.click("Keep my game")
    :escape => tab.press("escape")
    :reload => tab.reload()
  }
}

test "a link asks before it replaces a game, and a game that's kept is as it was" with test_tabs {
  tab = follow_link_after_a_bite()
  tab.press("n")
  keep_game(tab, each(Refusal.button, Refusal.escape, Refusal.reload))
  expect not warns_of_giving_up(tab) and tab.is_visible("Turn 1 of 10")
  expect dice_on(tab, 6) == [5] and hand(tab) == [0, 2, 6]
  tab.reload()
  expect not warns_of_giving_up(tab)
  end_turn(tab)
  expect hand(tab) == [1, 3, 5]
  expect_empty_record(tab)
}

test "no key makes a move while a link is asking, wherever the focus is" with test_tabs {
  tab = follow_link_after_a_bite()
  before = saved_night(tab)
  if each(false, true) {
    // This lands outside the dialog.
    tab.point_at(css("dialog"), -40.0, -40.0)
    tab.pointer_down()
    tab.pointer_up()
  }

  for key in ["n", "r", "1", "2", "3"] {
    tab.press(key)
    expect warns_of_giving_up(tab) and tab.count(css(".fits")) == 0 and saved_night(tab) == before
  }
}

test "the keys work again once a link has been answered" with test_tabs {
  tab = follow_link_after_a_bite()
  tab.click(each("Keep my game", "Open the link"))
  wait(1s)
  tab.press("n")
  expect tab.is_visible("Turn 2 of 10")
}

test "a link still asks if storage has filled since the game was saved" with test_tabs {
  tab = open_sample([5, 2, 6])
  bite(tab, 0, 6)
  tab.set_storage_full(true)
  tab.visit("/?net=great-5")
  expect warns_of_giving_up(tab)
  tab.reload()
  expect dice_on(tab, 6) == [5]
}

test "a link stops asking once another visit has played on" with test_tabs {
  tab = follow_link_after_a_bite()
  var later = saved_night(tab)
  while later.end_turn() {}
  go_back(tab, json.encode(later))
  expect not warns_of_giving_up(tab) and tab.is_visible("The net held")
}

test "agreeing to a link replaces the tab's game" with test_tabs {
  tab = follow_link_after_a_bite()
  tab.click("Open the link")
  expect_start_of_great_5(tab)
  tab.reload()
  expect_start_of_great_5(tab)
  expect_empty_record(tab)
}

test "a link opens at once in a new tab, or if the game is untouched or over" with test_tabs {
  finished = open_sample([])
  for _ in 0..10 { end_turn(finished) }
  untouched = open_sample([])
  for tab in [finished, untouched] {
    tab.visit("/?net=great-5")
    expect_start_of_great_5(tab)
  }

  expect_start_of_great_5(open_tab("/?net=great-5"))
}

test "a link asks before it wipes one chalked strand, even on the net that it names"
    with test_tabs {
  tab = open_tab("/?net={each("snare-5", "great-5")}")
  tab.click(tag(0))
  tab.visit("/?net=great-5")
  expect warns_of_giving_up(tab)
  tab.click("Open the link")
  expect_start_of_great_5(tab)
}

type Change = move(Move) | chalk(SampleStrand) | play_out
type Changes = List<Change> where it.size <= 3

test "a link asks just when the picker warns, and takes no game unless that's agreed" (
  changes: Changes,
  level: Level,
  refusal: Refusal?,
) with test_tabs {
  set_time_limit(5m)
  dealt = Night(:snare, 1, sample_game([5, 2, 6]))
  var night = copy dealt
  for change in changes {
    match change {
      :move(move) => _ = make_move(edit night, move.on_sample_net())
      :chalk(strand) => night.toggle_chalk(strand)
      :play_out => while night.end_turn() {}
    }
  }

  has_game_to_lose = night != dealt and night.game.status() == :playing
  tab = open_night(night)
  tab.click("New net")
  expect warns_of_giving_up(tab) == has_game_to_lose

  // The sample goes by the name snare-1, so one of these links names the net on the table.
  tab.visit("/?net={write(level, 1)}")
  expect warns_of_giving_up(tab) == has_game_to_lose
  if has_game_to_lose {
    expect saved_night(tab) == night
    if refusal is some(way) { keep_game(tab, way) } else { tab.click("Open the link") }
  }

  expect not warns_of_giving_up(tab) and tab.address() == "/"
  after = saved_night(tab)
  if has_game_to_lose and refusal is not none {
    expect after == night
  } else {
    expect after.game.strands == weave(level, 1) and after.chalk.is_empty()
    expect after.game.dice_placed() == 0 and after.game.throws() == 0
  }
}

test "a reload doesn't follow the link again" with test_tabs {
  tab = open_tab("/?net=snare-5")
  end_turn(tab)
  tab.reload()
  expect tab.is_visible("Turn 2 of 10") and tab.count(css(".stake")) == 3
}

test "a damaged link gives a fresh net, and says so" with test_tabs {
  tab = open_tab("/?net={each("snare-0", "huge-5", "snare", "")}")
  expect tab.count(css(".stake")) == 4
    and tab.is_visible("That link doesn't name a net, so it was ignored.")
}

test "a damaged link leaves the tab's game alone, and doesn't say that it's another"
    with test_tabs {
  tab = open_sample([])
  end_turn(tab)
  tab.visit("/?net={each("snare-0", "huge-5", "snare", "")}")
  expect tab.count(css(".tag")) == 7 and tab.is_visible("Turn 2 of 10")
  expect tab.is_visible("That link doesn't name a net, so it was ignored.")
}
