// The turn counter: each turn the hunters come a step nearer, and the sky grows lighter.
import ../rules/game { turn_count }

table omen(turns_done: Int) -> Str {
  0..=2 => "Torches, far away"
  3..=5 => "The hunters are on the path"
  6..=7 => "You can hear their voices"
  8     => "They're at the tree line"
  9     => "Last chance!"
  else  => "The hunters are here"
}

fn step_x(turns_done: Int) -> Int { 320 - 27 * turns_done }

pub view Horizon(turns_done: Int, is_freed: Bool) {
  live dawn = F64(turns_done) / F64(turn_count)

  <section class="horizon" aria-label="The hunters">
    <svg viewBox="0 0 368 124" preserveAspectRatio="xMidYMax slice" aria-hidden="true">
      <Sky dawn={@dawn}/>
      <path fill="#1a1838" opacity="0.6" d="M 0 96 Q 70 70 150 92 T 368 82 V 124 H 0 Z"/>
      <path class="shadow" d="M 0 104 Q 180 101 368 105 V 124 H 0 Z"/>
      <Acacia/>
      for turn in 0..turn_count {
        <circle class="step" class.trodden={turn <= turns_done} cx={step_x(turn)} cy="114" r="3"/>
      }
      <g class="hunters" style.translate="{step_x(turns_done)}px 104px">
        for rank in 0..3 {
          <g transform="translate({rank * 17} 0) scale({1.0 - 0.07 * F64(rank)})"><Hunter/></g>
        }
      </g>
    </svg>
    <p aria-live="polite">
      <strong>"Turn {min(turns_done + 1, turn_count)} of {turn_count}"</strong>
      <span>
        if is_freed { "They'll find an empty net" } else { {omen(turns_done)} }
      </span>
    </p>
  </section>
}

view Sky(dawn: F64) {
  <defs>
    <linearGradient id="midnight" x2="0" y2="1">
      <stop offset="0" stop-color="#1a2452"/>
      <stop offset="0.85" stop-color="#56639f"/>
    </linearGradient>
    <linearGradient id="daybreak" x2="0" y2="1">
      <stop offset="0" stop-color="#4a2d66"/>
      <stop offset="0.45" stop-color="#c65a55"/>
      <stop offset="0.8" stop-color="#ffc56e"/>
    </linearGradient>
  </defs>
  <rect width="368" height="124" fill="url(#midnight)"/>
  for star in 1..24 {
    <circle cx={star * 83 % 368} cy={34 + star * star * 7 % 41} r="0.8" fill="#fffb"/>
  }
  <path fill="#f7f0d8" d="M 190 40 a 12 12 0 1 0 11 17 a 11 11 0 0 1 -11 -17"/>
  <rect class="dawn" width="368" height="124" fill="url(#daybreak)" style.opacity={dawn}/>
  <circle
    class="dawn"
    cx="150"
    cy="140"
    r="20"
    fill="#fff0b8"
    style.translate="0 {-56.0 * dawn}px"
  />
}

view Acacia() {
  <path class="branches" d="M 24 106 Q 26 88 12 72 M 24 96 Q 28 80 42 70"/>
  <path class="shadow" d="M -6 74 Q 0 62 16 63 Q 30 54 46 62 Q 62 62 66 71 Q 30 77 -6 74"/>
}

view Hunter() {
  <circle class="flicker" cx="-10" cy="-36" r="9" fill="#ff9d3c55"/>
  <path fill="#ffd36b" d="M -10 -31 q -5 -4 1 -11 q 4 8 -1 11"/>
  <circle class="shadow" cx="-1" cy="-28" r="3.6"/>
  <path class="branches" d="M -6 0 L 0 -12 L 6 0 M 0 -12 L -1 -24"/>
  <path class="branches thin" d="M -1 -22 L -8 -19 L -10 -31 M -7 -30 H 5 M 0 -22 L 5 -14"/>
}
