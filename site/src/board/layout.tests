import ../rules/weave { Level, NetNumber, weave }
import ./faults { faults_in }

fn faults_with_seed(level: Level, number: NetNumber, shape: Shape, seed: Int) -> List<Text> {
  strands = weave(level, number)
  faults_in(Layout(strands, level.sides, shape, seed), strands)
}

// The page seeds a layout with its net's number.
fn faults(level: Level, number: NetNumber, shape: Shape) -> List<Text> {
  faults_with_seed(level, number, shape, number)
}

test "tags have room, ropes never cross, and no knot or stake touches what it isn't tied to" {
  set_time_limit(2m)
  (level, shape) = (each(Level.snare, Level.net, Level.great), each(Shape.wide, Shape.tall))
  for number in 1..=20 { expect faults(level, number, shape) == [] }
}

test "any net is drawn clearly on either board" (level: Level, number: NetNumber, shape: Shape) {
  set_time_limit(2m)
  expect faults(level, number, shape) == []
}

// What once went wrong on the upright board. `hardest` marks some of the most crowded among 60,000
// King's nets, three of which used up all their tries.
type Trouble = crowded | hardest | false_tie

const troubled_nets: List<(Trouble, Level, NetNumber)> = [
  (:crowded, :net, 667),
  (:crowded, :net, 2394),
  (:crowded, :great, 867),
  (:crowded, :great, 2275),
  (:crowded, :great, 2978),
  (:hardest, :great, 3589),
  (:hardest, :great, 11_581),
  (:hardest, :great, 14_032),
  (:hardest, :great, 37_496),
  (:hardest, :great, 42_708),
  (:false_tie, :net, 5368),
  (:false_tie, :net, 5609),
  (:false_tie, :net, 7033),
  (:false_tie, :net, 10_837),
  (:false_tie, :net, 23_665),
  (:false_tie, :net, 24_181),
  (:false_tie, :net, 28_689),
  (:false_tie, :net, 36_162),
  (:false_tie, :great, 14_481),
  (:false_tie, :great, 19_610),
]

test "every net that once went wrong is drawn clearly" {
  set_time_limit(2m)
  (_, level, number) = troubled_nets[each(0..troubled_nets.size)]
  expect faults(level, number, :tall) == []
}

// A drawn number is seldom a hard one, so this draws the seed instead.
test "the most crowded nets don't depend on a lucky seed" (choice: u8, seed: Int) {
  set_time_limit(2m)
  hardest = troubled_nets.filter(((trouble, _, _)) => trouble == :hardest)
  (_, level, number) = hardest[Int(choice) % hardest.size]
  expect faults_with_seed(level, number, :tall, seed) == []
}

test "two tags aren't left overlapping because the steps that would part them cancel out" {
  expect faults_with_seed(:great, 3589, :tall, 4095) == []
}
