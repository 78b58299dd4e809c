import ./freedom { is_free }
import ./need { Count }
import ./samples { a, sample_strands, strand }

test "the cheapest cut counts dice and not strands, and may lie in the middle of the net" {
  // Beside the lion it's two strands and six dice, and at the stakes two strands and five.
  expect cheapest_cut(sample_strands()) == Cut { strands: [2, 4, 6], dice: 4 }
}

test "of two cuts that tie, it's the one nearer the lion" {
  strands = [strand(a, :stake(0), 2, :odd), strand(:lion, a, 2, :even)]
  expect cheapest_cut(strands) == Cut { strands: [1], dice: 2 }
}

test "a lion who isn't tied to a stake needs no cut" {
  expect cheapest_cut([strand(:lion, a, 2, :odd)]) == Cut { strands: [], dice: 0 }
}

const few_ends: List<End> = [:lion, :knot(0), :knot(5), :knot(11), :stake(0), :stake(1)]
type EndChoice = Int where 0 <= it < 6
type Ties = List<(EndChoice, EndChoice, Count)> where it.size <= 8

test "it agrees with trying every set of strands" (ties: Ties) {
  strands = ties.map(((from, to, count)) => strand(few_ends[from], few_ends[to], count, :odd))
  var fewest = Int.max_value()
  for chosen in 0..(1 << strands.size) {
    cut = List.filled_by(strands.size, at => Int(at)).filter(at => (chosen >> at) & 1 == 1)
    if is_free(strands, cut) { fewest = min(fewest, cut.sum(at => strands[at].need.count)) }
  }

  expect cheapest_cut(strands).dice == fewest
}

fn sample_cut_sparing(spared: List<Int>) -> PricedCut? {
  cheapest_at_prices(sample_strands(), [3, 3, 1, 2, 1, 3, 2], spared)
}

test "a cut goes round the strands that it has to spare, unless they make a whole tether" {
  expect sample_cut_sparing([0]) == PricedCut { strands: [2, 4, 6], price: 4 }
  expect sample_cut_sparing([0, 6]) == PricedCut { strands: [1, 2, 3], price: 6 }
  expect sample_cut_sparing([0, 6, 2]) == PricedCut { strands: [1, 3, 4, 5], price: 9 }
  expect sample_cut_sparing([1, 6]) is none
}
