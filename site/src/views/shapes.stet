// The marks that all the drawings share.

// Stands for a crossing that's over the allowed current.
pub view Diamond(x: F64, y: F64) {
  <path class="overshoot" d="M{x.to_fixed(1)} {y.to_fixed(1)}m0-5 5 5-5 5-5-5z"/>
}

// Defines the fill for what's untested, which any drawing can use as `url(#hatching)`.
pub view Hatching() {
  <svg class="sr-only" aria-hidden="true">
    <pattern
      id="hatching"
      width="6"
      height="6"
      patternUnits="userSpaceOnUse"
      patternTransform="rotate(45)"
    >
      <line x1="3" x2="3" y1="0" y2="6"/>
    </pattern>
  </svg>
}
