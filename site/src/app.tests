import test_tabs { BrowserTab, css, open_blank_tab, open_tab, wait }
import ./helpers {
  bite, end_turn, expect_tags_on_their_ropes, open_sample, open_trapped, record_lines, rope_ends,
  saved_night, tag, warns_of_giving_up,
}
import ./rules/bot
import ./rules/cuts { cheapest_cut }

with test_tabs

test "each strand shows its need, with a slot for each die" {
  tab = open_sample([])
  expect tab.texts(css(".need")) == ["run", "odd", "a 6", "even", "1s, 2s", "triple", "sum 9"]
  for at, count in [3, 3, 1, 2, 1, 3, 2] { expect tab.count(css("#strand-{at} .slot")) == count }
  expect tab.name_of(tag(6)) == "From knot 2 to stake 2. Needs two dice that total 9."
}

test "ropes are drawn between the knots and stakes that they join" {
  tab = open_sample([])
  expect tab.count(css(".knot")) == 3 and tab.count(css(".stake")) == 2
  for (at, far_end) in [(2, "knot"), (4, "knot"), (5, "stake"), (6, "stake")] {
    (from, to) = rope_ends(tab, at)
    expect tab.count(css(".knot[transform='translate({from.svg()})']")) == 1
    expect tab.count(css(".{far_end}[transform='translate({to.svg()})']")) == 1
  }
}

test "each tag hangs on its own rope" {
  tab = open_tab("/?net=great-3")
  (width, height) = each((1280, 800), (390, 740))
  tab.resize(width, height)
  wait(1s)
  expect tab.count(css(".strand")) > 20
  expect_tags_on_their_ropes(tab)
}

test "a reload keeps the net, and a new visit gets a fresh one" {
  tab = open_tab("/")
  needs = tab.texts(css(".need"))
  tab.reload()
  expect tab.texts(css(".need")) == needs
  expect open_tab("/").texts(css(".need")) != needs
}

test "the hunters come a step nearer each turn" {
  tab = open_sample([])
  for turn in 1..=10 {
    expect tab.is_visible("Turn {turn} of 10") and tab.count(css(".trodden")) == turn
    end_turn(tab)
  }

  expect tab.is_visible("Turn 10 of 10") and tab.is_visible("The hunters are here")
}

// Lets the bot make up to this many moves, through the page's own controls.
fn autoplay(tab: BrowserTab, moves: Int) {
  for _ in 0..moves {
    game = saved_night(tab).game
    if game.status() != :playing { return }
    match bot.choose(game) {
      :bite(place, strand) => bite(tab, place, strand)
      :reroll => tab.click(css("#reroll"))
      :end_turn => tab.click(css("#end-turn"))
    }

    wait(600ms)
  }
}

test "a whole game on a fresh net comes to an ending" {
  set_time_limit(2m)
  tab = open_tab(each("/", "/?net=great-7-trapper"))
  autoplay(tab, 33)
  expect tab.is_visible(css(".ending")) and tab.count(css(".tag.shown")) >= 5
}

test "sound stays off once it's turned off" {
  tab = open_tab("/")
  expect tab.attribute("Sound", "aria-pressed") == "true"
  tab.click("Sound")
  tab.reload()
  expect tab.attribute("Sound", "aria-pressed") == "false"
}

test "on a phone, the largest net and the dice are on the screen together" {
  tab = open_tab("/?net=great-3")
  tab.resize(390, 740)
  wait(1s)
  expect not tab.overflows_horizontally(css("html"))
  boxes = tab.bounding_boxes(css(".tag, .rolled, .throws button, .toolbar button"))
  for at, box in boxes {
    expect box.x >= 0.0 and box.x + box.width <= 390.0 and box.y + box.height <= 740.0
    expect box.height >= 28.0 and not boxes[..at].any(other => other.overlaps(box))
  }
}

// The board was 416 pixels high on this phone when the page had to be scrolled.
fn expect_fit_on_small_phone(tab: BrowserTab, parts: Str, count: Int) {
  expect not tab.overflows_horizontally(css("html"))
  expect tab.bounding_box(css(".table")).height <= 667.0
  expect tab.bounding_box(css(".board")).height >= 416.0
  boxes = tab.bounding_boxes(css("h1, .toolbar, .horizon, .board, {parts}"))
  expect boxes.size == 4 + count
  for at, box in boxes {
    expect box.y >= 0.0 and box.y + box.height <= 667.0
    expect not boxes[..at].any(other => other.overlaps(box))
  }
}

test "on a small phone, the longest lines and a loser's buttons show without scrolling" {
  set_time_limit(2m)
  (name, line_count) = each(("great-1", 3), ("great-1-trapper", 4))
  tab = open_tab("/?net={name}")
  tab.set_reduced_motion(true)
  tab.resize(375, 667)
  expect_fit_on_small_phone(tab, ".hand, .advice, .trapper-line p, .planner p", line_count)
  for at in cheapest_cut(saved_night(tab).game.strands).strands { tab.click(tag(at)) }
  for _ in 0..10 {
    expect tab.has_text(css(".planner"), "This cut would free him.")
    expect_fit_on_small_phone(tab, ".hand, .advice, .trapper-line p, .planner p", line_count)
    end_turn(tab)
  }

  expect_fit_on_small_phone(tab, ".summary, .cut, .again button", 5)
}

test "on a small phone, the longest refusal and a winner's buttons show without scrolling" {
  tab = open_trapped([4, 4, 4, 6, 1, 4, 3, 5, 4, 2, 4, 4, 4])
  tab.set_reduced_motion(true)
  tab.resize(375, 667)
  for turn, (first, second) in [(2, 1), (1, 1), (3, 3)] {
    end_turn(tab)
    bite(tab, 0, first)
    if turn == 1 {
      bite(tab, 2, 1)
      expect tab.has_text(css(".advice"), "That die won't fit. Needs three dice showing 1, 3 or 5.")
      expect_fit_on_small_phone(tab, ".hand, .advice, .trapper-line p, .planner p", 4)
    }

    bite(tab, 1, second)
  }

  expect_fit_on_small_phone(tab, ".stars, .summary, .cut, .again button", 6)
}

test "on a small phone, New net shows its warning and all its buttons without scrolling" {
  tab = open_blank_tab()
  if each(false, true) { tab.add_touch_screen() }
  tab.set_reduced_motion(true)
  tab.resize(375, 667)
  tally = `{"finished":1700,"freed":1400,"perfect":1200}`
  tab.store(
    :local,
    "record",
    "\{\"levels\":\{\"snare\":{tally},\"net\":{tally},\"great\":{tally}}}",
  )
  tab.visit("/?net=great-7")
  end_turn(tab)
  tab.click("New net")
  expect warns_of_giving_up(tab)
  expect record_lines(tab) == List.filled(3, "Freed 1400 of 1700, 1200 with three stars")

  // A dialog that scrolls shows less of its padding below what it holds than above.
  (frame, picker) = (tab.bounding_box(css("dialog")), tab.bounding_box(css(".picker")))
  (above, below) = (picker.y - frame.y, frame.y + frame.height - picker.y - picker.height)
  expect frame.y >= 0.0 and frame.y + frame.height <= 667.0 and 0.0 <= above < below + 1.0
  expect not tab.overflows_horizontally(css("dialog")) and tab.count(css(".picker button")) == 5
  tab.click("Call the trapper into this game")
  expect_fit_on_small_phone(tab, ".hand, .advice, .trapper-line p, .planner p", 4)
}

test "clicking about at random breaks nothing" {
  set_time_limit(2m)
  tab = if each(false, true) { open_trapped([]) } else { open_sample([]) }
  tab.run_random_steps(150)
}
