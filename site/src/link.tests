import codec
import sha256
import test_tabs { BrowserTab, css, open_tab }
import ./helpers { end_turn, open_sample, saved_night, tag }
import ./rules/need { Pattern }
import ./rules/net { End }
import ./rules/weave { weave }

test "a net's name reads back" (level: Level, number: NetNumber, has_trapper: Bool) {
  expect parse(write(level, number, has_trapper)) == Link { level, number, has_trapper }
}

// These spell a net without the page's words or its saved form, so that those are free to change.
fn spell_end(end: End) -> Text {
  match end {
    :lion => "L"
    :knot(id) => "k{id}"
    :stake(id) => "s{id}"
  }
}

fn spell_pattern(pattern: Pattern) -> Text {
  match pattern {
    :exactly(face) => "face{face}"
    :odd => "odd"
    :even => "even"
    :low => "low"
    :high => "high"
    :alike => "alike"
    :run => "run"
    :total(total) => "total{total}"
  }
}

// A digest of every strand of the nets that these links open.
fn fingerprint(size: Str, first: Int, last: Int) -> Text {
  var spelled = ""
  for linked in first..=last {
    named = parse("{size}-{linked}") else panic("a link no longer opens")
    for strand in weave(named.level, named.number) {
      spelled.add("{spell_end(strand.from)} {spell_end(strand.to)} ")
      spelled.add("{strand.need.count} {spell_pattern(strand.need.pattern)}\n")
    }
  }

  codec.hex(sha256.sha256(spelled)[..6])
}

// These come from the first release. If one changes, links that people have shared open other nets.
// So don't update it: give the new nets a new name in the link.
test fingerprint {
  "snare", 1, 40            => "ffefe5b8b117"
  "net", 1, 40              => "c352b456b281"
  "great", 1, 40            => "fad99fb6e0b0"
  "snare", 999_990, 999_999 => "b993ad36d493"
  "net", 999_990, 999_999   => "d6c2769cb24a"
  "great", 999_990, 999_999 => "422450d6034f"
}

test "the page opens the net that a link has always opened" with test_tabs {
  (level, number) = (each(Level.snare, Level.net, Level.great), NetNumber(each(1, 999_999)))
  tab = open_tab("/?net={write(level, number)}")
  expect saved_night(tab).game.strands == weave(level, number)
}

test "a friend who follows a shared link gets the same net, from its first turn" with test_tabs {
  mine = open_tab("/")
  end_turn(mine)
  mine.click("Share")
  (_, some(query)) = (mine.copied() else "").cut('?') else panic("no link was copied")
  friend = open_tab("/?{query}", browser: "friend")
  expect friend.texts(css(".need")) == mine.texts(css(".need"))
    and friend.is_visible("Turn 1 of 10")
}

// Presses "Share", and has a friend open the link in a browser of their own. Gives the link's
// query.
fn share_with_friend(mine: BrowserTab) -> Text {
  mine.click("Share")
  (_, some(query)) = (mine.copied() else "").cut('?') else panic("no link was copied")
  friend = open_tab("/?{query}", browser: "friend")
  expect friend.texts(css(".need")) == mine.texts(css(".need"))
  expect saved_night(friend).game.strands == saved_night(mine).game.strands
  query
}

test "a shared link names the net that you're on, whatever its size and number" with test_tabs {
  name = "{each("snare", "net", "great")}-{each(1, 5, 123_456, 999_999)}{each("", "-trapper")}"
  expect share_with_friend(open_tab("/?net={name}")) == "net={name}"
}

test "a shared link follows the choice of a new net" with test_tabs {
  tab = open_tab("/?net=net-5")
  expect share_with_friend(tab) == "net=net-5"
  size = each("snare", "net", "great")
  tab.click("New net")
  tab.click(css("#level-{size}"))
  expect share_with_friend(tab).starts_with("net={size}-")
}

test "a shared link names the game that was kept, or the link that was opened" with test_tabs {
  (answer, name) = each(("Keep my game", "snare-7"), ("Open the link", "great-5"))
  tab = open_tab("/?net=snare-7")
  tab.click(tag(0))
  tab.visit("/?net=great-5")
  tab.click(answer)
  expect share_with_friend(tab) == "net={name}"
}

test "a reload doesn't follow the link again" with test_tabs {
  tab = open_tab("/?net=snare-5")
  end_turn(tab)
  tab.reload()
  expect tab.is_visible("Turn 2 of 10") and tab.count(css(".stake")) == 3
}

test "a damaged link gives a fresh net, and says so" with test_tabs {
  tab = open_tab("/?net={each("snare-0", "huge-5", "snare", "")}")
  expect tab.count(css(".stake")) == 4
    and tab.is_visible("That link doesn't name a net, so it was ignored.")
}

test "a damaged link leaves the tab's game alone, and doesn't say that it's another"
    with test_tabs {
  tab = open_sample([])
  end_turn(tab)
  tab.visit("/?net={each("snare-0", "huge-5", "snare", "")}")
  expect tab.count(css(".tag")) == 7 and tab.is_visible("Turn 2 of 10")
  expect tab.is_visible("That link doesn't name a net, so it was ignored.")
}
