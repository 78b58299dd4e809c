// The trapper, as the player meets him on the page.
import test_tabs { BrowserTab, css, open_tab, wait }
import ./helpers { bite, end_turn, open_sample, open_trapped, saved_night, tag }
import ./rules/weave { weave }

with test_tabs

const box = "With the trapper"

fn has_trapper(tab: BrowserTab) -> Bool { saved_night(tab).game.has_trapper() }

fn record_lines(tab: BrowserTab) -> List<Text> { tab.texts(css(".level small")) }

test "the box starts as the current game is, and settles the next one" {
  tab = open_tab("/")
  for was_ticked in [false, true, false] {
    expect has_trapper(tab) == was_ticked
    tab.click("New net")
    expect tab.is_checked(box) == was_ticked
    tab.click(box)
    tab.click(css("#level-snare"))
  }
}

test "ticking the box and backing out changes nothing" {
  tab = open_sample([])
  tab.click("New net")
  tab.click(box)
  tab.click("Back to the net")
  tab.click("New net")
  expect not tab.is_checked(box) and not has_trapper(tab)
}

test "his first tar doesn't make a game under way" {
  tab = open_trapped([5, 2, 6])
  tab.click(tag(0))
  tab.click("New net")
  expect tab.is_checked(box) and not tab.is_visible("This gives up the game that you're playing.")
  tab.visit("/?net=great-7")
  expect tab.count(css(".stake")) == 5 and not has_trapper(tab)
}

test "the next game has him just if the last one did" {
  (was_trapped, button) = (each(false, true), each("Retry this net", "Next net"))
  tab = if was_trapped { open_trapped([]) } else { open_sample([]) }
  for _ in 0..10 { end_turn(tab) }
  tab.click(button)
  expect has_trapper(tab) == was_trapped
  expect saved_night(tab).game.tarred().size == if was_trapped { 1 } else { 0 }
}

test "his games are counted apart, and the record follows the box" {
  tab = open_trapped([])
  tab.store(:local, "record", `{"levels":{"snare":{"finished":7,"freed":4,"perfect":2}}}`)
  for _ in 0..10 { end_turn(tab) }
  tab.reload()
  tab.click("New net")
  unplayed = "No games finished yet"
  expect record_lines(tab) == ["Freed 0 of 1, 0 with three stars", unplayed, unplayed]
  tab.click(box)
  expect record_lines(tab) == ["Freed 4 of 7, 2 with three stars", unplayed, unplayed]
}

test "a link that has him asks before it replaces a game, and then brings him" {
  tab = open_sample([5, 2, 6])
  bite(tab, 0, 6)
  tab.visit("/?net=great-5-trapper")
  expect not has_trapper(tab)
  tab.click("Open the link")
  expect has_trapper(tab) and saved_night(tab).game.strands == weave(:great, 5)
}

test "a link with anything else after its number is damaged" {
  ending =
    each("7-trap", "7-", "7trapper", "7-trapper-trapper", "7-Trapper", "trapper", "0-trapper")
  tab = open_tab("/?net=great-{ending}")
  expect tab.is_visible("That link doesn't name a net, so it was ignored.") and not has_trapper(tab)
}
