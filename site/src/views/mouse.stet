import ../board/point { Point }

// The mouse is centered on `place`, within room.stet's `mouse_size`. She nibbles each time that
// `bite_count` changes.
pub view Mouse(place: Point, bite_count: Int) {
  <g class="mouse" style.translate="{place.x - 4.0}px {place.y + 17.0}px">
    <g class="nibbling" key={bite_count}>
      <path class="tail" d="M 24 -6 q 20 4 17 -12 q -2 -12 10 -14"/>
      <path class="fur" d="M -14 0 C -14 -32 28 -34 27 -4 Q 26 0 20 0 Z"/>
      <circle class="fur" cx="-22" cy="-25" r="8"/>
      <path class="fur" d="M -35 -4 Q -24 -27 -9 -21 Q 2 -12 -8 -3 Q -20 2 -35 -4"/>
      <circle class="fur" cx="-8" cy="-26" r="10"/>
      <circle class="pink" cx="-8" cy="-26" r="6"/>
      <circle class="pink" cx="-35" cy="-5" r="3"/>
      <ellipse class="pink" cx="12" rx="7" ry="2.5"/>
      <ellipse class="pink" cx="-9" rx="5" ry="2.5"/>
      <circle cx="-22" cy="-12" r="2.4"/>
      <path class="whiskers" d="M -30 -5 l -12 -9 M -30 -5 l -13 5"/>
    </g>
  </g>
}
