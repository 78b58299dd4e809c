import test_tabs { css, open_tab }
import ./helpers { end_turn }

test "a net's name reads back" (level: Level, number: NetNumber) {
  expect parse(write(level, number)) == some((level, number))
}

test "a friend who follows a shared link gets the same net, from its first turn" with test_tabs {
  mine = open_tab("/")
  end_turn(mine)
  mine.click("Share")
  (_, some(query)) = (mine.copied() else "").cut('?') else panic("no link was copied")
  friend = open_tab("/?{query}", browser: "friend")
  expect friend.texts(css(".need")) == mine.texts(css(".need"))
    and friend.is_visible("Turn 1 of 10")
}

test "a reload doesn't follow the link again" with test_tabs {
  tab = open_tab("/?net=snare-5")
  end_turn(tab)
  tab.reload()
  expect tab.is_visible("Turn 2 of 10") and tab.count(css(".stake")) == 3
}

test "a damaged link gives a fresh net, and says so" with test_tabs {
  tab = open_tab("/?net={each("snare-0", "huge-5", "snare", "")}")
  expect tab.count(css(".stake")) == 4
    and tab.is_visible("That link doesn't name a net, so here's another.")
}
