// The burst of fireflies that the lion's leap sends up from the origin.
pub view Fireflies() {
  for fly in 0..44 {
    <g transform="rotate({fly * 137})">
      <circle
        r={3 + fly % 4}
        style.translate="{200 + fly * 53 % 340}px 0"
        style.animation-duration="{1600 + fly * 97 % 1400}ms"
      />
    </g>
  }
}
