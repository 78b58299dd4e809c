// Makes a fresh net from a number. Every net is a web of two rings of knots round the lion, with
// some strands left out and some stakes driven in outside.
import json { Json }
import random { Rng }
import ./cuts { cheapest_cut }
import ./freedom { frees_lion }
import ./need { Count, Face, Need, Pattern }
import ./net { End, KnotId, Region, StakeId, Strand, is_inside, region_count }

// `sides` is the number of knots in each ring, and the cheapest cut takes at least `least_dice`.
pub table Level | title: Str | sides: Int | stakes: Int | most_strands: Int | least_dice: Int
    | ease: F64 {
  snare | "Snare"       | 4 | 3 | 19 | 10 | 0.6
  net   | "Hunting net" | 5 | 4 | 25 | 13 | 0.4
  great | "King's net"  | 6 | 5 | 29 | 16 | 0.3
}

pub Level is Json

pub type NetNumber = Int where 1 <= it <= max_net_number
pub const max_net_number = 999_999

// How far out an end lies: the lion, then the inner ring, the outer ring and the stakes.
spec fn depth(level: Level, end: End) -> Int {
  match end {
    :lion => 0
    :knot(id) => if id < level.sides { 1 } else { 2 }
    :stake(_) => 3
  }
}

// A circle runs all the way round, just outside the ends of this depth.
type Circle = Int where 0 <= it <= 2

spec fn crosses(level: Level, from: End, to: End, circle: Circle) -> Bool {
  (depth(level, from) <= circle) != (depth(level, to) <= circle)
}

spec fn circle_dice(level: Level, strands: [Strand], circle: Circle) -> Int {
  strands.sum(strand => if crosses(level, strand.from, strand.to, circle) {
    strand.need.count
  } else {
    0
  })
}

pub fn weave(level: Level, number: NetNumber) -> List<Strand> {
  claim result.size <= level.most_strands and every strand in result { strand.from != strand.to }

  // It holds the lion, and no cut is quick.
  claim not frees_lion(result, [])
  claim cheapest_cut(result).dice >= 10

  // None of the three plain circles is cheapest, or even ties for it.
  claim every circle: Circle {
    cheapest_cut(result).dice < circle_dice(level, result, circle)
  }

  // It can be cut within the twenty bites.
  claim cheapest_cut(result).dice <= 17

  var rng = random.stream(number, Int(level))
  loop {
    strands = draft(level, edit rng)
    if is_worth_playing(level, strands) { return strands }
  }
}

// The cuts that anyone would see first are the three circles: beside the lion, between the rings
// and at the stakes. None of them may be the cheapest.
fn is_worth_playing(level: Level, strands: [Strand]) -> Bool {
  if strands.size > level.most_strands or has_loose_knot(level, strands) { return false }
  if gaps_in_inner_ring(level, strands) > 2 { return false }
  obvious = List.filled_by(3, circle => dice_round(level, strands, Circle(circle)))

  // This rules out most drafts before the slower search.
  if obvious.any(dice => dice <= level.least_dice) { return false }
  cheapest = cheapest_cut(strands).dice
  cheapest >= level.least_dice and obvious.all(dice => dice > cheapest)
}

fn dice_round(level: Level, strands: [Strand], circle: Circle) -> Int {
  claim result == circle_dice(level, strands, circle)

  region: Region = match circle {
    0 => 0
    1 => Region((1 << level.sides) - 1)
    2 => region_count - 1
  }

  prove every end: End { is_inside(end, region) == (depth(level, end) <= circle) }
  strands.sum(strand => if strand.leaves(region) { strand.need.count } else { 0 })
}

// Without that ring, a net falls into separate wedges, and no cut bears on another.
fn gaps_in_inner_ring(level: Level, strands: [Strand]) -> Int {
  level.sides - strands.count(
    strand => strand.from is :knot(_) and strand.to is :knot(id) and id < level.sides
  )
}

fn has_loose_knot(level: Level, strands: [Strand]) -> Bool {
  any id in 0..2 * level.sides {
    strands.count(strand => strand.from == :knot(KnotId(id)) or strand.to == :knot(KnotId(id))) < 2
  }
}

// On each side, the inner knot lines up with the stake, and an outer knot lies to either hand.
fn draft(level: Level, edit rng: Rng) -> List<Strand> {
  claim circle_dice(level, result, 0) <= 3 * level.sides
  claim every strand in result { strand.from != strand.to }

  staked = rng.sample(List.filled_by(level.sides, side => Int(side)), level.stakes)
  var ties = List<(End, End, Span)>()
  for side in 0..level.sides {
    invariant ties.count(tie => crosses(level, tie.0, tie.1, 0)) == side
    invariant every tie in ties { tie.0 != tie.1 }

    inner = inner_knot(level, side)
    (left, right) = (outer_knot(level, side - 1), outer_knot(level, side))
    ties.push((:lion, inner, :spoke))
    ties.push((inner, inner_knot(level, side + 1), :ring))
    ties.extend([(inner, left, Span.mesh), (inner, right, Span.mesh)])
    if staked.has(side) {
      for outer in [left, right] { ties.push((outer, :stake(StakeId(side)), :guy)) }
    } else if level.sides > 4 {
      // On a square, this strand would run straight over the inner knot.
      ties.push((left, right, :rim))
    }
  }

  var strands = List<Strand>()
  for at, (from, to, span) in ties {
    invariant circle_dice(level, strands, 0)
      <= 3 * ties[..at].count(tie => crosses(level, tie.0, tie.1, 0))

    if rng.chance(span.chance) {
      strands.push(Strand { from, to, need: draw_need(level, span, edit rng) })
    }
  }

  strands
}

fn inner_knot(level: Level, side: Int) -> End { :knot(KnotId(side.floor_mod(level.sides))) }

fn outer_knot(level: Level, side: Int) -> End {
  :knot(KnotId(level.sides + side.floor_mod(level.sides)))
}

// The places for a strand, how often one is tied there, and the counts that it's drawn from.
table Span | chance: F64 | counts: [Count] {
  spoke    | 1.0         | [3]
  ring     | 0.75        | [1, 1, 2]
  mesh     | 0.7         | [1, 2, 2, 3, 3]
  rim      | 1.0         | [1, 2]
  guy      | 1.0         | [2, 2, 3]
}

// Lower levels have more of the easy needs, which take almost any die to begin with.
fn draw_need(level: Level, span: Span, edit rng: Rng) -> Need {
  count = span.counts[rng.below(span.counts.size)]
  face = Face(rng.between(1, 6))
  common_total = u8(rng.between(3 * count - 1, 4 * count + 1))
  margin = rng.between(1, count)
  rare_total = u8(if rng.chance(0.5) { count + margin } else { 6 * count - margin })
  patterns: List<Pattern> = match (count, rng.chance(level.ease)) {
    (1, _) => [:exactly(face)]
    (2, true) => [:alike, :total(common_total), :total(common_total), :run]
    (2, false) => [:alike, :total(rare_total), :exactly(face)]
    (_, true) => [:run, :total(common_total), :odd, :even]
    (_, false) => [:alike, :alike, :total(rare_total), :total(rare_total), :low, :high]
  }

  Need { count, pattern: patterns[rng.below(patterns.size)] }
}
