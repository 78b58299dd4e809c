import test_tabs { BrowserTab, css, open_tab, wait }
import ./helpers {
  click_move, end_turn, expect_tags_on_their_ropes, open_sample, open_trapped, rope_ends,
  saved_night, tag,
}
import ./rules/bot

with test_tabs

test "each strand shows its need, with a slot for each die" {
  tab = open_sample([])
  expect tab.texts(css(".need")) == ["run", "odd", "a 6", "even", "1s, 2s", "triple", "sum 9"]
  for at, count in [3, 3, 1, 2, 1, 3, 2] { expect tab.count(css("#strand-{at} .slot")) == count }
  expect tab.name_of(tag(6)) == "From knot 2 to stake 2. Needs two dice that total 9."
}

test "ropes are drawn between the knots and stakes that they join" {
  tab = open_sample([])
  expect tab.count(css(".knot")) == 3 and tab.count(css(".stake")) == 2
  for (at, far_end) in [(2, "knot"), (4, "knot"), (5, "stake"), (6, "stake")] {
    (from, to) = rope_ends(tab, at)
    expect tab.count(css(".knot[transform='translate({from.svg()})']")) == 1
    expect tab.count(css(".{far_end}[transform='translate({to.svg()})']")) == 1
  }
}

test "each tag hangs on its own rope" {
  tab = open_tab("/?net=great-3")
  (width, height) = each((1280, 800), (390, 740))
  tab.resize(width, height)
  wait(1s)
  expect tab.count(css(".strand")) > 20
  expect_tags_on_their_ropes(tab)
}

test "a reload keeps the net, and a new visit gets a fresh one" {
  tab = open_tab("/")
  needs = tab.texts(css(".need"))
  tab.reload()
  expect tab.texts(css(".need")) == needs
  expect open_tab("/").texts(css(".need")) != needs
}

test "the hunters come a step nearer each turn" {
  tab = open_sample([])
  for turn in 1..=10 {
    expect tab.is_visible("Turn {turn} of 10") and tab.count(css(".trodden")) == turn
    end_turn(tab)
  }

  expect tab.is_visible("Turn 10 of 10") and tab.is_visible("The hunters are here")
}

// Lets the bot make up to this many moves, through the page's own controls.
fn autoplay(tab: BrowserTab, moves: Int) {
  for _ in 0..moves {
    game = saved_night(tab).game
    if game.status() != :playing { return }
    click_move(tab, bot.choose(game))
    wait(600ms)
  }
}

test "a whole game on a fresh net comes to an ending" {
  set_time_limit(2m)
  tab = open_tab(each("/", "/?net=great-7-trapper"))
  autoplay(tab, 33)
  expect tab.is_visible(css(".ending")) and tab.count(css(".tag.shown")) >= 5
}

test "sound stays off once it's turned off" {
  tab = open_tab("/")
  expect tab.attribute("Sound", "aria-pressed") == "true"
  tab.click("Sound")
  tab.reload()
  expect tab.attribute("Sound", "aria-pressed") == "false"
}

test "clicking about at random breaks nothing" {
  set_time_limit(2m)
  tab = if each(false, true) { open_trapped([]) } else { open_sample([]) }
  tab.run_random_steps(150)
}
