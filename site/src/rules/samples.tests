// A net that's small enough to work out by hand. Each strand is shown with its position.
//
//          0        2        5
//   lion ---- A -------- C ------ stake 0
//     \       | 3       /
//      \----- B -------/ 4
//         1   \------------------ stake 1
//                       6
import ./game { Game, roll_count }
import ./need { Count, Face, Need, Pattern }
import ./net { End, Strand }

pub const a = End.knot(0)
pub const b = End.knot(1)
pub const c = End.knot(4)

pub fn strand(from: End, to: End, count: Count, pattern: Pattern) -> Strand {
  Strand { from, to, need: Need { count, pattern } }
}

pub fn sample_strands() -> List<Strand> {
  [
    strand(:lion, a, 3, :run),
    strand(:lion, b, 3, :odd),
    strand(a, c, 1, :exactly(6)),
    strand(a, b, 2, :even),
    strand(b, c, 1, :low),
    strand(c, :stake(0), 3, :alike),
    strand(b, :stake(1), 2, :total(9)),
  ]
}

// A game on that net whose dice come up as given, three to a throw, and then all as fours.
pub fn sample_game(first_rolls: [Face], has_trapper: Bool = false) -> Game {
  Game(sample_strands(), List.filled_by(roll_count, at => first_rolls.get(at) else 4), has_trapper)
}
