// Looks over every net that a link can name, on both boards. It takes over an hour on four cores,
// and should be run whenever the layout changes, since a net that jams may be one in 20,000.
import parallel
import /site/src/board/faults { faults_in }
import /site/src/board/layout { Layout, Shape }
import /site/src/rules/weave { Level, NetNumber, max_net_number, weave }

const batch_size = 20_000

fn report(level: Level, number: NetNumber) -> List<Text> {
  strands = weave(level, number)
  Shape.all.flat_map(shape => {
    faults = faults_in(Layout(strands, level.sides, shape, number), strands)
    faults.map(fault => "{level.name}-{number}, {shape.name}: {fault}")
  })
}

fn main() -> u8 {
  var count = 0
  for first in 1..=max_net_number by batch_size {
    size = min(batch_size, max_net_number + 1 - first)
    for level in Level.all {
      for lines in parallel.filled_by(size, at => report(level, NetNumber(first + at))) {
        for line in lines { Console.print(line) }
        count += lines.size
      }
    }

    Log.line("faults in numbers 1 to {first + size - 1}: {count}")
  }

  if count == 0 { 0 } else { 1 }
}
