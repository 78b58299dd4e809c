// Makes a fresh net from a number. Every net is a web of two rings of knots round the lion, with
// some strands left out and some stakes driven in outside.
import json { Json }
import random { Rng }
import ./cuts { border, cheapest_cut, dice_on }
import ./need { Count, Face, Need, Pattern }
import ./net { End, KnotId, Region, StakeId, Strand, region_count }

// `sides` is the number of knots in each ring, and the cheapest cut takes at least `least_dice`.
pub table Level | title: Str | sides: Int | stakes: Int | most_strands: Int | least_dice: Int
    | ease: F64 {
  snare | "Snare"       | 4 | 3 | 19 | 10 | 0.6
  net   | "Hunting net" | 5 | 4 | 25 | 13 | 0.4
  great | "King's net"  | 6 | 5 | 29 | 16 | 0.3
}

pub Level is Json

pub type NetNumber = Int where 1 <= it <= max_net_number
pub const max_net_number = 999_999

pub fn weave(level: Level, number: NetNumber) -> List<Strand> {
  var rng = random.stream(number, Int(level))
  loop {
    strands = draft(level, edit rng)
    if is_worth_playing(level, strands) { return strands }
  }
}

// The cuts that anyone would see first are the three circles: beside the lion, between the rings
// and at the stakes. None of them may be the cheapest.
fn is_worth_playing(level: Level, strands: [Strand]) -> Bool {
  if strands.size > level.most_strands or has_loose_knot(level, strands) { return false }
  if gaps_in_inner_ring(level, strands) > 2 { return false }
  circles: List<Region> = [0, Region((1 << level.sides) - 1), region_count - 1]
  obvious = circles.map(region => dice_on(strands, border(strands, region)))

  // This rules out most drafts before the slower search.
  if obvious.any(dice => dice <= level.least_dice) { return false }
  cheapest = cheapest_cut(strands).dice
  cheapest >= level.least_dice and obvious.all(dice => dice > cheapest)
}

// Without that ring, a net falls into separate wedges, and no cut bears on another.
fn gaps_in_inner_ring(level: Level, strands: [Strand]) -> Int {
  level.sides - strands.count(
    strand => strand.from is :knot(_) and strand.to is :knot(id) and id < level.sides
  )
}

fn has_loose_knot(level: Level, strands: [Strand]) -> Bool {
  any id in 0..2 * level.sides {
    strands.count(strand => strand.from == :knot(KnotId(id)) or strand.to == :knot(KnotId(id))) < 2
  }
}

// On each side, the inner knot lines up with the stake, and an outer knot lies to either hand.
fn draft(level: Level, edit rng: Rng) -> List<Strand> {
  staked = rng.sample(List.filled_by(level.sides, side => Int(side)), level.stakes)
  var ties = List<(End, End, Span)>()
  for side in 0..level.sides {
    inner = inner_knot(level, side)
    (left, right) = (outer_knot(level, side - 1), outer_knot(level, side))
    ties.push((:lion, inner, :spoke))
    ties.push((inner, inner_knot(level, side + 1), :ring))
    ties.extend([(inner, left, Span.mesh), (inner, right, Span.mesh)])
    if staked.has(side) {
      for outer in [left, right] { ties.push((outer, :stake(StakeId(side)), :guy)) }
    } else if level.sides > 4 {
      // On a square, this strand would run straight over the inner knot.
      ties.push((left, right, :rim))
    }
  }

  var strands = List<Strand>()
  for (from, to, span) in ties {
    if rng.chance(span.chance) {
      strands.push(Strand { from, to, need: draw_need(level, span, edit rng) })
    }
  }

  strands
}

fn inner_knot(level: Level, side: Int) -> End { :knot(KnotId(side.floor_mod(level.sides))) }

fn outer_knot(level: Level, side: Int) -> End {
  :knot(KnotId(level.sides + side.floor_mod(level.sides)))
}

// The places for a strand, how often one is tied there, and the counts that it's drawn from.
table Span | chance: F64 | counts: [Count] {
  spoke    | 1.0         | [3]
  ring     | 0.75        | [1, 1, 2]
  mesh     | 0.7         | [1, 2, 2, 3, 3]
  rim      | 1.0         | [1, 2]
  guy      | 1.0         | [2, 2, 3]
}

// Lower levels have more of the easy needs, which take almost any die to begin with.
fn draw_need(level: Level, span: Span, edit rng: Rng) -> Need {
  count = span.counts[rng.below(span.counts.size)]
  face = Face(rng.between(1, 6))
  common_total = u8(rng.between(3 * count - 1, 4 * count + 1))
  margin = rng.between(1, count)
  rare_total = u8(if rng.chance(0.5) { count + margin } else { 6 * count - margin })
  patterns: List<Pattern> = match (count, rng.chance(level.ease)) {
    (1, _) => [:exactly(face)]
    (2, true) => [:alike, :total(common_total), :total(common_total), :run]
    (2, false) => [:alike, :total(rare_total), :exactly(face)]
    (_, true) => [:run, :total(common_total), :odd, :even]
    (_, false) => [:alike, :alike, :total(rare_total), :total(rare_total), :low, :high]
  }

  Need { count, pattern: patterns[rng.below(patterns.size)] }
}
