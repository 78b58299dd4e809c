import ../board/point { Point }

// The trapper is centered on `place`, within room.stet's `trapper_size`. He faces the tag that's at
// `target`, and a dotted line joins him to it.
pub view TrapperFigure(place: Point, target: Point) {
  <path class="gaze" d="M {place.svg()} L {target.svg()}"/>
  <g
    class="trapper"
    transform="translate({place.svg()}) scale({if target.x < place.x { -1 } else { 1 }} 1)"
  >
    <path
      class="boots"
      d="M -24 22 V 36 H -11 V 32 H -16 V 22 Z M -11 22 V 36 H 2 V 32 H -3 V 22 Z"
    />
    <path class="coat" d="M -29 25 Q -30 -6 -14 -7 Q 2 -6 1 25 Z"/>
    <circle class="skin" cx="-12" cy="-15" r="11"/>
    <path class="beard" d="M -22 -13 Q -12 -8 -2 -11 Q -2 3 -11 2 Q -21 1 -22 -13"/>
    <path class="brow" d="M -11 -20 l 7 2"/>
    <circle cx="-7" cy="-15" r="1.9"/>
    <path class="hat" d="M -31 -21 L -22 -25 L -20 -36 H -5 L -2 -25 L 7 -21 Z"/>
    <path class="handle" d="M 19 15 L 25 -14"/>
    <path class="tar" d="M 21 -13 L 22 -27 Q 27 -31 31 -25 L 29 -11 Q 28 -3 26 -11 Z"/>
    <path class="arm" d="M -10 4 Q 4 10 17 1"/>
    <circle class="skin" cx="21" cy="0" r="4.5"/>
    <path class="pot" d="M 7 16 Q 2 36 12 36 H 24 Q 34 36 29 16 Z"/>
    <path
      class="tar"
      d="M 5 15 Q 18 9 31 15 Q 31 19 26 20 V 27 Q 24 30 22 27 V 21 H 15 V 24 Q 13 27 11 24 V 20 Q 5 19 5 15"
    />
  </g>
}
