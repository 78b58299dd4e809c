import ../rules/weave { Level, NetNumber, weave }
import ./faults { faults_in }

fn faults_with_seed(level: Level, number: NetNumber, shape: Shape, seed: Int) -> List<Text> {
  strands = weave(level, number)
  faults_in(Layout(strands, level.sides, shape, seed), strands)
}

// The page seeds a layout with its net's number.
fn faults(level: Level, number: NetNumber, shape: Shape) -> List<Text> {
  faults_with_seed(level, number, shape, number)
}

test "tags have room, ropes never cross, and no knot or stake touches what it isn't tied to" {
  set_time_limit(2m)
  (level, shape) = (each(Level.snare, Level.net, Level.great), each(Shape.wide, Shape.tall))
  for number in 1..=20 { expect faults(level, number, shape) == [] }
}

test "nets that once came out crowded on a phone have room" {
  for number in [667, 2394] { expect faults(:net, number, :tall) == [] }
  for number in [867, 2275, 2978] { expect faults(:great, number, :tall) == [] }
}

test "nets that once used up all their tries on a phone have room" {
  set_time_limit(2m)
  expect faults(:great, each(3589, 14_032, 37_496), :tall) == []
}

test "any net is drawn clearly on either board" (level: Level, number: NetNumber, shape: Shape) {
  set_time_limit(2m)
  expect faults(level, number, shape) == []
}

// A drawn number is seldom a hard one, so these are some of the hardest among 60,000 King's nets.
const crowded_nets: List<NetNumber> = [3589, 11_581, 14_032, 37_496, 42_708]
type CrowdedChoice = Int where 0 <= it < 5

test "the most crowded nets don't depend on a lucky seed" (choice: CrowdedChoice, seed: Int) {
  set_time_limit(2m)
  expect faults_with_seed(:great, crowded_nets[choice], :tall, seed) == []
}

test "two tags aren't left overlapping because the steps that would part them cancel out" {
  expect faults_with_seed(:great, 3589, :tall, 4095) == []
}

const once_misleading: List<(Level, NetNumber)> = [
  (:net, 5368),
  (:net, 5609),
  (:net, 7033),
  (:net, 10_837),
  (:net, 23_665),
  (:net, 24_181),
  (:net, 28_689),
  (:great, 14_481),
  (:great, 19_610),
]

// A knot is 26 wide, and the thickest rope 14.5.
test "nets that once had a knot on another rope leave half a knot's width" {
  set_time_limit(2m)
  for (level, number) in once_misleading {
    strands = weave(level, number)
    layout = Layout(strands, level.sides, :tall, number)
    for knot in net.ends_of(strands).filter(end => end is :knot(_)) {
      for at, strand in strands {
        if strand.from == knot or strand.to == knot { continue }
        (place, rope) = (layout.place(knot), layout.rope(strands, at))
        expect (place.nearest_on(rope.from, rope.to) - place).length() - 13.0 - 7.25 >= 13.0
      }
    }
  }
}
