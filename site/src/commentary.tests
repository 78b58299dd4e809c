// What the page tells the player as a game goes on: by its advice, the hunters and the lion's face.
import test_tabs { BrowserTab, css }
import ./helpers { advice, bite, die, end_turn, open_sample, tag }

with test_tabs

fn caption(tab: BrowserTab) -> Text { tab.texts(css(".horizon span")).join("") }
fn end_label(tab: BrowserTab) -> Text { tab.name_of(css("#end-turn")) }

fn mood(tab: BrowserTab) -> Text {
  (tab.attribute(css(".lion"), "class") else "").replace("lion ", "")
}

test "as the hunters come nearer, their caption changes and the lion grows afraid" {
  tab = open_sample([])
  for turn in 1..=10 {
    expect caption(tab) == match turn {
      1..=3 => "Torches, far away"
      4..=6 => "The hunters are on the path"
      7 | 8 => "You can hear their voices"
      9 => "They're at the tree line"
      else => "Last chance!"
    }

    expect mood(tab) == if turn <= 7 { "glum" } else { "afraid" }
    end_turn(tab)
  }

  expect tab.is_visible("The net held") and mood(tab) == "afraid"
}

test "the advice follows each bite, and the lion cheers up as he comes free" {
  tab = open_sample([5, 2, 6, 6, 4, 3, 1, 3, 3])
  expect advice(tab)
    == "Cut every path from the lion to the red stakes. Pick a die, then a strand to bite."
  bite(tab, 0, 6)
  expect advice(tab) == "Pick a die for your second bite." and mood(tab) == "hopeful"
  expect end_label(tab) == "End turn"
  bite(tab, 1, 3)
  expect advice(tab) == "That's both bites. Roll for the next turn."
  expect end_label(tab) == "Next turn"
  end_turn(tab)
  expect advice(tab) == "Pick a die, then a strand to bite."

  bite(tab, 0, 2)
  expect advice(tab) == "Snap! Pick a die for your second bite."
  tab.click(tag(2))
  expect advice(tab) == "Bitten through with 6."
  bite(tab, 1, 6)
  end_turn(tab)
  bite(tab, 0, 4)
  expect mood(tab) == "joyful" and caption(tab) == "They'll find an empty net"
}

test "the last turn has advice of its own, and the lion can still take heart" {
  tab = open_sample([])
  for _ in 0..9 { end_turn(tab) }
  expect advice(tab) == "This is your last turn. Pick a die."
  bite(tab, 0, 5)
  expect mood(tab) == "afraid"
  bite(tab, 1, 5)
  expect advice(tab) == "That was your last bite." and end_label(tab) == "End last turn"
  expect mood(tab) == "hopeful"
}

test "the advice says when no die fits a strand" {
  tab = open_sample([1, 2, 4, 3, 2, 4])
  for (first, second) in [(0, 5), (6, 3)] {
    bite(tab, 0, first)
    bite(tab, 1, second)
    end_turn(tab)
  }

  bite(tab, 0, 3)
  expect advice(tab) == "Snap! Nothing in your hand fits a strand."
  tab.click(die(1))
  expect advice(tab) == "No strand takes a 4 now."
  tab.press("escape")
  expect advice(tab) == "Nothing in your hand fits a strand."
}
