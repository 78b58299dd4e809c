// What a strand asks for, and which dice it will take on the way there.
import json { Json }

pub type Face = Int where 1 <= it <= 6
pub type Count = Int where 1 <= it <= 3

pub const faces: List<Face> = [1, 2, 3, 4, 5, 6]

pub type Pattern = exactly(Face) | odd | even | low | high | alike | run | total(u8)

// A strand breaks when it holds `count` dice that make its pattern, in any order.
pub data Need { count: Count, pattern: Pattern } where is_possible(count, pattern)
pub Need is Json

fn is_possible(count: Count, pattern: Pattern) -> Bool {
  if pattern is :total(total) { count <= total <= 6 * count } else { true }
}

// What a tag means, in the words of the rules.
pub spec fn is_met(need: Need, dice: [Face]) -> Bool {
  dice.size == need.count and match need.pattern {
    :exactly(face) => every die in dice { die == face }
    :odd => every die in dice { die is 1 | 3 | 5 }
    :even => every die in dice { die is 2 | 4 | 6 }
    :low => every die in dice { die is 1 | 2 }
    :high => every die in dice { die is 5 | 6 }
    :alike => every die in dice { die == dice[0] }
    :run => any first in 1..=6 {
      every step in 0..need.count {
        any die in dice { die == first + step }
      }
    }
    :total(total) => dice.sum() == total
  }
}

// Whether these dice meet the need, or could with the right ones added.
pub fn Need.allows(self, dice: [Face]) -> Bool {
  if dice.size > @count { return false }
  missing = @count - dice.size
  match @pattern {
    :exactly(face) => dice.all(die => die == face)
    :odd => dice.all(die => die % 2 == 1)
    :even => dice.all(die => die % 2 == 0)
    :low => dice.all(die => die <= 2)
    :high => dice.all(die => die >= 5)
    :alike => dice.all(die => die == dice[0])
    :run => fits_in_run(dice, @count)
    :total(total) => missing <= Int(total) - dice.sum() <= 6 * missing
  }
}

pub fn Need.next_faces(self, dice: [Face]) -> List<Face> {
  faces.filter(face => @allows(dice + [face]))
}

fn fits_in_run(dice: [Face], length: Count) -> Bool {
  every later in 0..dice.size {
    every earlier in 0..later { 0 < (dice[later] - dice[earlier]).abs() < length }
  }
}

// A full set of dice is allowed exactly when it's what the tag asks for.
pub proof fn full_sets_meet_the_need(need: Need, dice: [Face]) {
  require dice.size == need.count
  claim need.allows(dice) == is_met(need, dice)
}

// No die is refused on the way to a set that meets the need.
pub proof fn good_starts_are_allowed(need: Need, dice: [Face], placed: Size) {
  require is_met(need, dice) and placed <= dice.size
  claim need.allows(dice[..placed])
}

// No bite spoils a strand: until it's full, there's always a face that it will take.
pub proof fn no_dead_ends(need: Need, dice: [Face]) {
  require need.allows(dice) and dice.size < need.count
  claim any face: Face { need.allows(dice + [face]) }
}
