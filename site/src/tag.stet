// Draws a count as a wooden tag, centered on (0, 0).
import ./board { Standing }
import ./clues { Count }
import ./pod { Pea }

// A number, and then a weak pea for each gene that it counts.
pub view Tag(count: Count, standing: Standing) {
  live genes = count.counted.genes()
  live half_width = if @genes.size == 1 { 30 } else { 40 }

  <g class="tag" data-standing={standing.name}>
    <rect x={-@half_width} y="-16" width={@half_width * 2} height="32" rx="7"/>
    <text x={17 - @half_width} y="7.5">"{count.weak}"</text>
    for i, gene in @genes key i {
      <g transform="translate({44 - @half_width + i * 21} 0) scale(0.86)">
        <Pea gene={gene} allele={:weak} x={0}/>
      </g>
    }
    if standing != :open {
      <g class="mark" transform="translate({-@half_width} -12)">
        <circle r="8.5"/>
        <path d={if standing == :met { "M-4 0L-1 3L4-3" } else { "M-3-3L3 3M3-3L-3 3" }}/>
      </g>
    }
  </g>
}

pub view TagIcon(count: Count, standing: Standing) {
  <svg class="tag-icon" viewBox="-50 -22 92 40" aria-hidden="true">
    <Tag count={count} standing={standing}/>
  </svg>
}
