// The bees that come to a bed once it's all in bloom.
import ./bed { Rows }
import ./layout

// Each bee circles a plant of its own.
pub view Bees(rows: Rows) {
  <g class="bees" aria-hidden="true">
    for i, spot in bed.spots(rows) if i % 3 == 0 key i {
      root = layout.root(spot)
      <g transform="translate({root.x} {root.y - 56.0}) scale({if i % 2 == 0 { 1 } else { -1 }} 1)">
        <g class="bee" style.animation-delay="{-i * 730}ms" style.animation-duration="{5 + i % 4}s">
          <ellipse class="wing" cx="-3" cy="-8" rx="4" ry="7"/>
          <ellipse class="wing" cx="3" cy="-8" rx="4" ry="6"/>
          <ellipse rx="10" ry="6.5" fill="#f6c431"/>
          <path d="M-4-5.5V5.5M1.5-6V6" stroke="#33261a" stroke-width="2.6"/>
          <circle cx="9" r="4" fill="#33261a"/>
        </g>
      </g>
    }
  </g>
}
