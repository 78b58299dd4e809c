// The net itself: its strands, knots and stakes.
import ../board/layout { Rope }
import ../board/point { Point }
import ../rules/need { Count }

// A strand is as thick as its count. A broken one is two frayed ends that have sprung apart, and
// a tarred one is smooth, and drips.
pub view Strand(rope: Rope, count: Count, is_broken: Bool, is_tarred: Bool, ...g) {
  live width = 4.0 + 2.5 * F64(count)
  live line = "M {rope.from.svg()} L {rope.to.svg()}"

  <g class="strand" class.broken={is_broken} class.tarred={is_tarred} ...>
    <path class="halo" d={@line}/>
    if is_broken {
      <FrayedEnd from={rope.from} gap={rope.tag} width={@width}/>
      <FrayedEnd from={rope.to} gap={rope.tag} width={@width}/>
    } else if is_tarred {
      <Tar rope={rope} width={@width + 4.0}/>
    } else {
      <Cord path={@line} width={@width}/>
    }
  </g>
}

pub view Cord(path: Str, width: F64) {
  <path class="edge" d={path} stroke-width={width + 3.0}/>
  <path class="cord" d={path} stroke-width={width}/>
  <path class="twist" d={path} stroke-width={width}/>
}

view Tar(rope: Rope, width: F64) {
  line = "M {rope.from.svg()} L {rope.to.svg()}"
  drips = List.filled_by(7, at => {
    "M {rope.from.toward(rope.to, F64(at + 1) / 8.0).svg()} v {width / 2.0 + F64(7 + at * 5 % 9)}"
  })

  <path class="sheen" d={line} stroke-width={width + 5.0}/>
  <path class="sheen" d={drips.join(" ")} stroke-width="11"/>
  <path class="tar" d={line} stroke-width={width}/>
  <path class="tar" d={drips.join(" ")} stroke-width="7"/>
}

view FrayedEnd(from: Point, gap: Point, width: F64) {
  live line = gap - from
  live length = min(@line.length() * 0.45, 50.0)

  <g transform="translate({from.svg()}) rotate({@line.degrees()})">
    <g class="frayed">
      <path
        class="fibers"
        d="M {@length} 14 l 15 1 m -15 -1 l 15 9 m -15 -9 l 10 14 m -10 -14 l 3 15"
      />
      <Cord path="M 0 0 Q {@length * 0.6} -6 {@length} 14" width={width}/>
    </g>
  </g>
}

pub view Knot(place: Point) {
  <g class="knot" transform="translate({place.svg()})">
    <circle r="12"/>
    <path d="M -8 -7 q 8 6 4 17 M 0 -11 q 8 7 5 20"/>
  </g>
}

pub view Stake(place: Point) {
  <g class="stake" transform="translate({place.svg()})">
    <ellipse class="earth" cy="21" rx="25" ry="9"/>
    <path class="post" d="M -12 -22 H 12 L 10 12 L 4 23 H -4 L -10 12 Z"/>
    <ellipse class="top" cy="-22" rx="14" ry="6"/>
    <Cord path="M -12 -3 q 12 6 24 0 M -11 5 q 11 6 22 0" width={5.0}/>
  </g>
}
