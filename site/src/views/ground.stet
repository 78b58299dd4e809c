// The moonlit grass under the net.
import random
import ../board/layout { Shape }
import ../board/point { Point }

fn scatter(shape: Shape, count: Size, seed: Int) -> List<Point> {
  var rng = random.new(seed)
  List.filled_by(count, _ => Point(rng.float() * shape.width, rng.float() * shape.height))
}

pub view Ground(shape: Shape, seed: Int) {
  <defs>
    <radialGradient id="moonlight">
      <stop offset="0" stop-color="#3b6470"/>
      <stop offset="0.6" stop-color="#223e55"/>
      <stop offset="1" stop-color="#1a2a48" stop-opacity="0"/>
    </radialGradient>
  </defs>
  <ellipse cx="50%" cy="50%" rx="62%" ry="62%" fill="url(#moonlight)"/>
  for at, tuft in scatter(shape, 70, seed) key at {
    <path
      class="grass"
      d="M {tuft.svg()} q -2 -10 -11 -15 m 14 15 q 0 -14 -3 -24 m 6 24 q 2 -12 11 -17"
    />
  }
}
