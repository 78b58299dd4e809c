import ./bot { played_out }
import ./cuts { border, dice_on }
import ./freedom { is_free }

test "a number always gives the same net, and other numbers give others" {
  expect weave(:net, 7) == weave(:net, 7)
  for number in 8..30 { expect weave(:net, number) != weave(:net, 7) }
}

test "a net holds the lion at several stakes, and can be cut with bites to spare" {
  level = each(Level.snare, Level.net, Level.great)
  for number in [1, 2, 3, 40, 500, 6000, 70_000, max_net_number] {
    strands = weave(level, number)
    stakes = Set.of(strands.map(strand => strand.to).filter(end => end is :stake(_)))
    expect stakes.size == 3 + Int(level)
    expect not is_free(strands, [])
    expect 10 <= cheapest_cut(strands).dice <= 17
  }
}

test "any number gives a net with all its stakes, and no plain circle is cheapest" (
  level: Level,
  number: NetNumber,
) {
  set_time_limit(2m)
  strands = weave(level, number)
  expect net.ends_of(strands).count(end => end is :stake(_)) == 3 + Int(level)
  inner_rings: List<Region> = [0b1111, 0b1_1111, 0b11_1111]
  circles: List<Region> = [0, inner_rings[Int(level)], 0b1111_1111_1111]
  cheapest = cheapest_cut(strands).dice
  for region in circles { expect dice_on(strands, border(strands, region)) > cheapest }
}

test "a player who always sees the quickest cut wins most games, but not all" {
  set_time_limit(2m)
  var wins = 0
  for number in 1..=40 {
    if played_out(:great, number).status() == :freed { wins += 1 }
  }

  expect 28 <= wins < 40
}
