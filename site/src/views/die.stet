import ../rules/need { Face }

// A face's pips, as cells of a grid of nine.
table pips(face: Face) -> List<Int> {
  1 => [4]
  2 => [2, 6]
  3 => [2, 4, 6]
  4 => [0, 2, 6, 8]
  5 => [0, 2, 4, 6, 8]
  6 => [0, 2, 3, 5, 6, 8]
}

// The colors come from --die and --pip.
pub view Die(face: Face) {
  <svg class="die" viewBox="0 0 40 40" aria-hidden="true">
    <rect width="40" height="40" rx="8"/>
    for cell in pips(face) {
      <circle cx={10 + cell % 3 * 10} cy={10 + cell / 3 * 10} r="4.1"/>
    }
  </svg>
}
