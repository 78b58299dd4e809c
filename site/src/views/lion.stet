// The lion, lying at the origin.

pub type Mood = glum | hopeful | afraid | joyful

pub view Lion(mood: Mood) {
  <g class="lion {mood.name}">
    <g class="tail">
      <path class="limb" d="M 62 44 Q 92 36 78 2"/>
      <path class="mane" d="M 78 8 Q 62 -4 76 -22 Q 94 -6 78 8"/>
    </g>
    <ellipse class="flank" cx="22" cy="38" rx="52" ry="30"/>
    <path class="line" d="M 60 26 Q 38 24 40 50"/>
    for x in [50, -40, 4] {
      <g transform="translate({x} 63)">
        <ellipse class="fur" rx="20" ry="11"/>
        <path class="line" d="M -7 3 v 7 M 4 3 v 7"/>
      </g>
    }
    <g transform="translate(-14 -10)"><g class="head"><Mane/><Face mood={mood}/></g></g>
  </g>
}

view Mane() {
  for lock in 0..12 {
    <path
      class="mane"
      transform="rotate({lock * 30})"
      d="M -19 -40 Q -20 -62 4 -71 Q 20 -56 17 -38 Z"
    />
  }
  for lock in 0..12 {
    <path
      class="ruff"
      transform="rotate({lock * 30 + 15})"
      d="M 0 0 L -16 -32 Q -16 -51 3 -59 Q 16 -46 14 -30 Z"
    />
  }
}

view Face(mood: Mood) {
  for side in [-1, 1] {
    <circle class="fur" cx={side * 29} cy="-29" r="12"/>
    <circle class="mane" cx={side * 29} cy="-29" r="6"/>
  }
  <path class="fur" d="M 0 -37 C 44 -37 46 14 20 33 Q 0 46 -20 33 C -46 14 -44 -37 0 -37"/>
  <ellipse class="muzzle" cy="27" rx="12" ry="11"/>
  if mood is :joyful | :afraid {
    <ellipse class="mouth" cy="26" rx={if mood == :joyful { 10 } else { 5 }} ry="8"/>
  }
  for side in [-1, 1] {
    <g transform="scale({side} 1)">
      <ellipse class="muzzle" cx="10" cy="16" rx="13" ry="10"/>
      <path class="line" d={lip(mood)}/>
      <path class="line" d={brow(mood)}/>
      <path class="whisker" d="M 17 13 l 22 -3 M 17 18 l 21 4"/>
      if mood == :joyful {
        <path class="line bold" d="M 9 -6 q 7 -10 14 0"/>
      } else {
        <g class="eye">
          <ellipse fill="#fff" cx="16" cy="-8" rx="7" ry="7.5"/>
          <circle class="nose" cx="15" cy="-7" r={if mood == :afraid { 3 } else { 5 }}/>
          <circle fill="#fff" cx={15 + side * 2} cy="-9" r="1.5"/>
        </g>
      }
    </g>
  }
  <path class="nose" d="M -9 4 Q 0 0 9 4 Q 7 12 0 15 Q -7 12 -9 4"/>
}

table lip(mood: Mood) -> Str {
  :glum or :afraid    => "M 0 14 v 7 q 8 0 13 7"
  :hopeful or :joyful => "M 0 14 v 5 q 9 11 19 0"
}

table brow(mood: Mood) -> Str {
  :glum or :afraid    => "M 8 -24 q 6 6 17 7"
  :hopeful or :joyful => "M 9 -21 q 7 -6 15 0"
}
