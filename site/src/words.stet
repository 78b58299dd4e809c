// How the page names things.
import ./rules/need { Count, Face, Need }
import ./rules/net { End }

pub const giving_up = "This gives up the game that you're playing."

table number_word(count: Count) -> Str {
  1 => "one"
  2 => "two"
  3 => "three"
}

pub fn count_dice(count: Int) -> Text { count.with_noun("die", "dice") }

// The few letters that fit on a tag.
pub fn tag_label(need: Need) -> Text {
  match need.pattern {
    :exactly(face) => if need.count == 1 { "a {face}" } else { "{face}s" }
    :odd => "odd"
    :even => "even"
    :low => "1s, 2s"
    :high => "5s, 6s"
    :alike => if need.count == 2 { "pair" } else { "triple" }
    :run => "run"
    :total(total) => "sum {total}"
  }
}

pub fn describe(need: Need) -> Text {
  dice = if need.count == 1 { "one die" } else { "{number_word(need.count)} dice" }
  match need.pattern {
    :exactly(face) => if need.count == 1 { "a {face}" } else { "{number_word(need.count)} {face}s" }
    :odd => "{dice} showing 1, 3 or 5"
    :even => "{dice} showing 2, 4 or 6"
    :low => "{dice} showing 1 or 2"
    :high => "{dice} showing 5 or 6"
    :alike => "{number_word(need.count)} of a kind"
    :run => "{number_word(need.count)} numbers in a row"
    :total(total) => "{dice} that total {total}"
  }
}

pub fn end_name(end: End) -> Text {
  match end {
    :lion => "the lion"
    :knot(knot) => "knot {knot + 1}"
    :stake(stake) => "stake {stake + 1}"
  }
}

// Such as "2, 4 or 6".
pub fn list_faces(dice: [Face], last_joiner: Str) -> Text {
  names = dice.map(face => "{face}")
  if names.size < 2 { return names.join("") }
  "{names[..names.size - 1].join(", ")} {last_joiner} {names[names.size - 1]}"
}

// What a strand needs, and how far along it is.
pub fn progress(need: Need, dice: [Face]) -> Text {
  if dice.is_empty() { return "Needs {describe(need)}." }
  if dice.size == need.count { return "Bitten through with {list_faces(dice, "and")}." }
  wanted = list_faces(need.next_faces(dice), "or")
  "Needs {describe(need)}. It has {list_faces(dice, "and")}, and takes a {wanted} next."
}

expect progress(Need { count: 2, pattern: :total(9) }, []) == "Needs two dice that total 9."
expect progress(Need { count: 2, pattern: :alike }, [4, 4]) == "Bitten through with 4 and 4."

expect progress(Need { count: 3, pattern: :run }, [3])
  == "Needs three numbers in a row. It has 3, and takes a 1, 2, 4 or 5 next."
