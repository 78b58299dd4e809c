// The trapper, as the player meets him on the page.
import test_tabs { BrowserTab, css, open_tab, wait }
import ./helpers {
  advice, bite, dice_on, die, end_turn, go_back, hand, open_sample, open_trapped, plan_text,
  record_lines, saved_night, tag, warns_of_giving_up,
}
import ./rules/weave { weave }

with test_tabs

const box = "With the trapper"

fn has_trapper(tab: BrowserTab) -> Bool { saved_night(tab).game.has_trapper() }

test "the box starts as the current game is, and settles the next one" {
  tab = open_tab("/")
  for was_ticked in [false, true, false] {
    expect has_trapper(tab) == was_ticked
    tab.click("New net")
    expect tab.is_checked(box) == was_ticked
    tab.click(box)
    tab.click(css("#level-snare"))
  }
}

test "ticking the box and backing out changes nothing" {
  tab = open_sample([])
  tab.click("New net")
  tab.click(box)
  tab.click("Back to the net")
  tab.click("New net")
  expect not tab.is_checked(box) and not has_trapper(tab)
}

test "his first tar doesn't make a game under way" {
  tab = open_trapped([5, 2, 6])
  tab.click(tag(0))
  tab.click("New net")
  expect tab.is_checked(box) and not warns_of_giving_up(tab)
  tab.visit("/?net=great-7")
  expect tab.count(css(".stake")) == 5 and not has_trapper(tab)
}

test "the next game has him just if the last one did" {
  (was_trapped, button) = (each(false, true), each("Retry this net", "Next net"))
  tab = if was_trapped { open_trapped([]) } else { open_sample([]) }
  for _ in 0..10 { end_turn(tab) }
  tab.click(button)
  expect has_trapper(tab) == was_trapped
  expect saved_night(tab).game.tarred().size == if was_trapped { 1 } else { 0 }
}

test "his games are counted apart, and the record follows the box" {
  tab = open_trapped([])
  tab.store(:local, "record", `{"levels":{"snare":{"finished":7,"freed":4,"perfect":2}}}`)
  for _ in 0..10 { end_turn(tab) }
  tab.reload()
  tab.click("New net")
  unplayed = "No games finished yet"
  expect record_lines(tab) == ["Freed 0 of 1, 0 with three stars", unplayed, unplayed]
  tab.click(box)
  expect record_lines(tab) == ["Freed 4 of 7, 2 with three stars", unplayed, unplayed]
}

test "a link that has him asks before it replaces a game, and then brings him" {
  tab = open_sample([5, 2, 6])
  bite(tab, 0, 6)
  tab.visit("/?net=great-5-trapper")
  expect not has_trapper(tab)
  tab.click("Open the link")
  expect has_trapper(tab) and saved_night(tab).game.strands == weave(:great, 5)
}

test "a link with anything else after its number is damaged" {
  ending =
    each("7-trap", "7-", "7trapper", "7-trapper-trapper", "7-Trapper", "trapper", "0-trapper")
  tab = open_tab("/?net=great-{ending}")
  expect tab.is_visible("That link doesn't name a net, so it was ignored.") and not has_trapper(tab)
}

// The strands that are drawn as tarred or eyed, which their names have to say too.
fn marked(tab: BrowserTab, class: Str, ending: Str) -> List<Int> {
  found = List
    .filled_by(tab.count(css(".tag")), at => Int(at))
    .filter(at => tab.name_of(tag(at)).ends_with(ending))
  expect tab.count(css(".tag.{class}")) == found.size
  for at in found { expect tab.count(css("#strand-{at}.{class}")) == 1 }
  found
}

fn tarred(tab: BrowserTab) -> List<Int> {
  found = marked(tab, "tarred", ". Tarred.")
  expect tab.count(css(".strand.tarred")) == found.size
  for at in found {
    expect tab.count(css("#rope-{at} .tar")) > 0 and tab.count(css("#strand-{at} .crossed")) > 0
  }

  found
}

fn eyed(tab: BrowserTab) -> List<Int> { marked(tab, "eyed", ". Eyed.") }
fn news(tab: BrowserTab) -> Text { tab.texts(css(".trapper-line p")).join("") }

test "a tarred strand takes no die and no chalk" {
  tab = open_trapped([5, 2, 6])
  expect tarred(tab) == [0] and eyed(tab) == [6]
  expect news(tab) == `The trapper eyes "sum 9". One bite saves it. He has just tarred "run".`
  bite(tab, 0, 0)
  expect advice(tab) == "That strand is tarred." and tab.is_visible("2 bites left this turn")
  expect dice_on(tab, 0) == [] and tab.texts(css(".fits .need")) == ["odd", "triple", "sum 9"]
  tab.click(die(0))
  expect advice(tab) != "That strand is tarred."
  tab.click(tag(0))
  expect advice(tab) == "That strand is tarred." and tab.count(css(".chalked")) == 0
  tab.click("New net")
  expect tab.is_checked(box) and not warns_of_giving_up(tab)
}

test "saving each strand that he eyes can win three stars" {
  tab = open_trapped([5, 2, 6, 6, 4, 3, 1, 3, 3])
  bite(tab, 0, 6)
  for _ in 0..2 {
    expect eyed(tab) == [] and news(tab) == `Your bite put the trapper off "sum 9".`
    tab.reload()
  }

  end_turn(tab)
  expect tarred(tab) == [0] and eyed(tab) == [2]
  expect news(tab) == `The trapper eyes "a 6". One bite saves it.`
  bite(tab, 0, 2)
  bite(tab, 1, 6)
  end_turn(tab)
  expect eyed(tab) == [4]
  bite(tab, 0, 4)
  expect tab.is_visible("The lion is free!") and tab.count(css(".earned")) == 3
  tab.click("New net")
  expect record_lines(tab)[0] == "Freed 1 of 1, 1 with three stars"
  tab.click(box)
  expect record_lines(tab)[0] == "No games finished yet"
}

test "tar takes the chalk off a plan, and the red path runs along it" {
  tab = open_trapped([])
  for strand in [2, 4, 6] { tab.click(tag(strand)) }
  expect plan_text(tab).starts_with("This cut would free him.")
  tab.click(css("#reroll"))
  wait(1s)
  expect eyed(tab) == [6]
  end_turn(tab)
  for _ in 0..2 {
    expect tarred(tab) == [0, 6] and eyed(tab) == [2]
    expect tab.texts(css(".chalked .need")) == ["a 6", "1s, 2s"]
    expect tab.count(css("#rope-6.leak")) == 1
    expect plan_text(tab) == "The red path would still hold him. Your plan lacks 2 dice so far."
    expect news(tab) == `The trapper eyes "a 6". One bite saves it. He has just tarred "sum 9".`
    tab.reload()
  }
}

test "going back shows the tar and the eye of a later visit" {
  (tab, later_visit) = (open_trapped([]), open_trapped([]))
  end_turn(later_visit)
  go_back(tab, later_visit.stored(:tab, "night"))
  expect tarred(tab) == [0, 6] and eyed(tab) == [2] and news(tab) == news(later_visit)
}

test "the stars and the cheapest cut ignore tar" {
  tab = open_trapped([4, 4, 4, 6, 1, 4, 3, 5, 4, 2, 4, 4])
  for turn, (first, second) in [(2, 1), (1, 1), (3, 3)] {
    end_turn(tab)
    expect eyed(tab).is_empty() == (turn > 0)
    bite(tab, 0, first)
    bite(tab, 1, second)
  }

  expect tab.count(css(".earned")) == 2
  expect tab.texts(css(".summary"))
    == ["You freed him on turn 4, after 6 bites. Your cut took 2 dice more than the cheapest."]
  expect tab.texts(css(".cut strong")) == ["4 dice", "6 dice"]
  expect tab.texts(css(".shown.tarred .need")) == ["sum 9"]
}

test "a loser is as short as the tar leaves them, and a retry starts the tarring afresh" {
  tab = open_trapped([])
  end_turn(tab)
  expect tarred(tab) == [0, 6]
  end_turn(tab)
  expect news(tab) == `The trapper eyes nothing. He has just tarred "a 6".`
  for turn in 3..=10 {
    expect tarred(tab) == [0, 2, 6] and eyed(tab) == []
    expect turn == 3 or news(tab) == "The trapper eyes nothing."
    end_turn(tab)
  }

  expect tab.texts(css(".summary")) == ["You were 9 dice short of freeing him."]
  expect tab.texts(css(".cut strong")) == ["4 dice", "9 dice"]
  tab.click(css("#cut-yours"))
  expect tab.texts(css(".shown .need")) == ["odd", "even", "1s, 2s", "triple"]
  tab.click("Retry this net")
  expect tarred(tab) == [0] and eyed(tab) == [6]
}

test "a tarred strand that goes slack still shows as tarred" {
  tab = open_trapped([6, 2, 1, 4])
  bite(tab, 0, 2)
  bite(tab, 1, 3)
  end_turn(tab)
  bite(tab, 0, 3)
  tab.click(tag(0))
  expect advice(tab) == "That strand is tarred." and tab.count(css(".slack")) == 0
}

test "on great-1, he holds back" {
  tab = open_tab("/?net=great-1-trapper")
  expect tarred(tab) == [17] and eyed(tab) == [0]
  end_turn(tab)
  expect tarred(tab) == [17] and eyed(tab) == [6]
  expect news(tab).ends_with(`One bite saves it. He held back from tarring "sum 9".`)
}

test "on great-7, he tars a second strand, and a friend starts with only the first" {
  tab = open_tab("/?net=great-7-trapper")
  expect tarred(tab) == [0] and eyed(tab) == [9]
  end_turn(tab)
  expect tarred(tab) == [0, 9] and eyed(tab) == []
  tab.click("Share")
  expect (tab.copied() else "").ends_with("?net=great-7-trapper")
  expect tarred(open_tab("/?net=great-7-trapper", browser: "friend")) == [0]
}

test "without him, nothing is tarred or eyed on any turn" {
  tab = open_tab("/?net=great-7")
  for _ in 0..10 {
    expect tarred(tab) == [] and eyed(tab) == [] and news(tab) == ""
    end_turn(tab)
  }

  tab.click("New net")
  expect not tab.is_checked(box)
}

test "Tab reaches the strands in the order that settles his ties, tarred or not" {
  tab = open_trapped([])
  tab.focus(tag(0))
  for at in 1..7 {
    tab.press("tab")
    expect tab.is_focused(tag(at))
  }
}

test "a die that's dragged to a tarred strand is refused too" {
  tab = open_trapped([5, 2, 6])
  wait(1s)
  tab.drag(die(0), tag(0))
  expect advice(tab) == "That strand is tarred." and tab.is_visible("2 bites left this turn")
}

test "the rules explain him, even in a game without him" {
  tab = open_sample([])
  tab.click("Rules")
  expect tab.has_text(css(".help"), "No die fits a strand that he has tarred.")
  expect tab.has_text(css(".help"), "On turns 1 to 5, you can call him into the game")
}

const call_button = "Call the trapper into this game"

fn call(tab: BrowserTab) {
  tab.click("New net")
  tab.click(call_button)
  wait(1s)
}

fn can_be_called(tab: BrowserTab) -> Bool {
  tab.click("New net")
  is_offered = tab.is_visible(call_button)
  tab.click("Back to the net")
  is_offered
}

test "calling him tars a strand at once, and costs nothing, whatever the box says" {
  tab = open_sample([5, 2, 6])
  tab.click("New net")
  if each(false, true) { tab.click(box) }
  tab.click(call_button)
  expect not tab.is_visible("Choose a fresh net")
  for _ in 0..2 {
    expect tarred(tab) == [0] and eyed(tab) == []
    expect news(tab) == `The trapper eyes nothing. He has just tarred "run".`
    expect hand(tab) == [5, 2, 6] and tab.is_visible("Turn 1 of 10")
    expect tab.is_visible("2 bites left this turn") and tab.is_visible("Reroll (3 left)")
    tab.reload()
  }

  tab.click("New net")
  expect tab.is_checked(box) and not warns_of_giving_up(tab)
  expect not tab.is_visible(call_button)
}

test "from the turn after he's called, he plays as usual" {
  tab = open_sample([5, 2, 6, 1, 3, 5])
  call(tab)
  end_turn(tab)
  expect tarred(tab) == [0] and eyed(tab) == [6] and hand(tab) == [1, 3, 5]
  end_turn(tab)
  expect tarred(tab) == [0, 6] and eyed(tab) == [2]
}

test "a game that he's called into is counted with his, and the next has him from the start" {
  tab = open_sample([5, 2, 6, 6, 4, 3, 1, 3, 3])
  bite(tab, 0, 6)
  end_turn(tab)
  bite(tab, 0, 2)
  call(tab)
  expect tarred(tab) == [0] and hand(tab) == [0, 4, 3] and tab.is_visible("1 bite left this turn")
  bite(tab, 1, 6)
  end_turn(tab)
  expect eyed(tab) == [4]
  bite(tab, 0, 4)
  expect tab.is_visible("The lion is free!") and tab.count(css(".earned")) == 3
  tab.click("New net")
  expect tab.is_checked(box) and record_lines(tab)[0] == "Freed 1 of 1, 1 with three stars"
  tab.click(box)
  expect record_lines(tab)[0] == "No games finished yet"
  tab.click("Back to the net")
  wait(1s)
  button = each("Retry this net", "Next net")
  tab.click(button)
  expect has_trapper(tab) and tab.is_visible("Turn 1 of 10") and tarred(tab).size == 1
  if button == "Retry this net" { expect tarred(tab) == [0] and eyed(tab) == [6] }
}

test "called on turn 5, he has time to tar one more strand" {
  tab = open_sample([])
  for _ in 0..4 { end_turn(tab) }
  call(tab)
  end_turn(tab)
  expect tab.is_visible("Turn 6 of 10") and eyed(tab) == [6]
  for _ in 6..=10 { end_turn(tab) }
  expect tarred(tab) == [0, 6]
  expect tab.texts(css(".summary")) == ["You were 6 dice short of freeing him."]
}

test "the button is there on turns 1 to 5, in a game without him" {
  was_trapped = each(false, true)
  tab = if was_trapped { open_trapped([]) } else { open_sample([]) }
  for turn in 1..=10 {
    expect can_be_called(tab) == (turn <= 5 and not was_trapped)
    end_turn(tab)
  }

  expect not can_be_called(tab)
}

test "the button is gone after an early win" {
  tab = open_sample([5, 2, 6, 6, 4, 3, 1, 3, 3])
  bite(tab, 0, 6)
  end_turn(tab)
  bite(tab, 0, 2)
  bite(tab, 1, 6)
  end_turn(tab)
  expect can_be_called(tab)
  bite(tab, 0, 4)
  expect tab.is_visible("The lion is free!") and not can_be_called(tab)
}

test "called on great-7, he's in the link that's shared" {
  tab = open_tab("/?net=great-7")
  call(tab)
  expect tarred(tab) == [0] and eyed(tab) == []
  tab.click("Share")
  expect (tab.copied() else "").ends_with("?net=great-7-trapper")
  end_turn(tab)
  expect tarred(tab) == [0] and eyed(tab) == [9]
}

test "calling him takes the chalk off the strand that he tars, and off no other" {
  tab = open_sample([])
  for strand in [0, 2] { tab.click(tag(strand)) }
  call(tab)
  for _ in 0..2 {
    expect tarred(tab) == [0] and tab.texts(css(".chalked .need")) == ["a 6"]
    tab.reload()
  }
}

test "calling him puts no tar on a die, and the game outlasts a reload" {
  (bitten, expected, line) = each(
    (1, List.filled(1, 1), `The trapper eyes nothing. He has just tarred "odd".`),
    (2, List<Int>(), "The trapper eyes nothing."),
  )
  tab = open_sample([5, 1, 6])
  for at in 0..bitten { bite(tab, at, at) }
  call(tab)
  for _ in 0..2 {
    expect tarred(tab) == expected and news(tab) == line and dice_on(tab, 0) == [5]
    tab.reload()
  }
}

test "going back keeps a trapper whom a later visit called" {
  (tab, later_visit) = (open_sample([]), open_sample([]))
  call(later_visit)
  go_back(tab, later_visit.stored(:tab, "night"))
  expect tarred(tab) == [0] and news(tab) == news(later_visit) and not can_be_called(tab)
}

test "the second half of a double click on the button costs no bite, reroll or turn" {
  tab = open_sample([5, 2, 6])
  tab.click(die(0))
  tab.click("New net")
  tab.click(call_button)
  tab.click(each(tag(6), css("#reroll"), css("#end-turn")))
  expect hand(tab) == [5, 2, 6] and dice_on(tab, 6) == []
}
