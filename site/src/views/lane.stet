import ../viewport

// One band of the strip. Its children draw a single lap, which is repeated on both sides, since
// the view can run over the seam and a shape can hang over it.
pub view Lane(height: F64, children: view(), ...svg) {
  <svg class="lane" height={height} ...>
    for lap in -1..=1 {
      x = F64(lap) * viewport.lens.lap_width() - viewport.lens.left * viewport.scale
      <g data-lap={lap} transform="translate({x.round_to(1)} 0)">children()</g>
    }
  </svg>
}
