// Draws the whole bed: its soil, its plants with their pairs, and the tags on its lines.
import ./bed { Line, Site, Spot }
import ./board { Board }
import ./clues { Count }
import ./genes { Gene }
import ./layout
import ./plant { Plant, Stage }
import ./pod { Pea, Pod }
import ./wording

pub view BedView(board: Board, selected: Spot, on.select: Spot) {
  live rows = board.rows()

  <svg class="bed" viewBox={layout.frame(@rows)} role="group" aria-label="The flower bed">
    <radialGradient id="glow">
      <stop offset="0" stop-color="#ffe9a3" stop-opacity="0.4"/>
      <stop offset="1" stop-color="#ffe9a3" stop-opacity="0"/>
    </radialGradient>
    <path class="edging" d={layout.outline(@rows)}/>
    <path class="bricks" d={layout.outline(@rows)}/>
    <path class="soil" d={layout.outline(@rows)}/>
    <path class="runners" d={bed.spots(@rows).map(spot => layout.runners(spot)).join("")}/>
    for line in board.puzzle.clues.counted_lines() key line {
      <CountedLine board={board} line={line} is_lit={line.passes(selected)}/>
    }
    for spot in bed.spots(@rows) key spot {
      <Planting
        board={board}
        spot={spot}
        is_selected={spot == selected}
        on.select={on.select(spot)}
      />
    }
  </svg>
}

view Planting(board: Board, spot: Spot, is_selected: Bool, on.select) {
  live root = layout.root(spot)
  live color = board.notes.at(Site { spot, gene: :color })
  live height = board.notes.at(Site { spot, gene: :height })

  <g
    class="planting"
    id="plant-{spot.row}-{spot.place}"
    data-growth={board.growth(spot).name}
    role="button"
    tabindex={if is_selected { 0 } else { -1 }}
    aria-pressed={is_selected}
    aria-label={wording.plant_label(board, spot)}
    on.click={on.select()}
    transform="translate({@root.x} {@root.y})"
  >
    <rect class="plot" x="-65" y="-95" width="130" height="135" rx="24"/>
    <ellipse class="glow" cy="-34" rx="62" ry="58" fill="url(#glow)"/>
    <Plant color={@color.look()} height={@height.look()} stage={stage_of(board, spot)}/>
    <text class="name" x="-45" y="-1">{wording.plant_name(spot)}</text>
    <rect class="tray" x="-57" y="5" width="114" height="30" rx="15"/>
    <g transform="translate(-28.5 20)"><Pod gene={:color} note={@color}/></g>
    <g transform="translate(28.5 20)"><Pod gene={:height} note={@height}/></g>
  </g>
}

fn stage_of(board: Board, spot: Spot) -> Stage {
  if board.growth(spot) == :blooming {
    :in_bloom
  } else if board.puzzle.clues.flower_at(spot) is not none {
    :in_flower
  } else {
    :in_bud
  }
}

view CountedLine(board: Board, line: Line, is_lit: Bool) {
  live rows = board.rows()
  live counts = board.puzzle.clues.counts_on(line)
  live at = layout.tag(line, @rows)
  live label = @counts.map(count => wording.count_sentence(count, @rows)).join(" ")

  <g class="line" class.lit={is_lit} role="img" aria-label={@label}>
    <path class="twine" d={layout.twine(line, @rows)}/>
    <g transform="translate({@at.x} {@at.y})">
      <path class="arrow" d="M0-3H44V-9L60 0L44 9V3H0Z" transform="rotate({layout.heading(line)})"/>
      for i, count in @counts key i {
        <g transform="translate(0 {i * 34 - (@counts.size - 1) * 17})"><Tag count={count}/></g>
      }
    </g>
  </g>
}

// A number, and then a weak pea for each gene that it counts.
view Tag(count: Count) {
  live genes = count.counted.genes()
  live half_width = if @genes.size == 1 { 30 } else { 40 }

  <g class="tag">
    <rect x={-@half_width} y="-16" width={@half_width * 2} height="32" rx="7"/>
    <text x={17 - @half_width} y="7.5">"{count.weak}"</text>
    for i, gene in @genes key i {
      <g transform="translate({44 - @half_width + i * 21} 0) scale(0.86)">
        <Pea gene={gene} allele={:weak} x={0}/>
      </g>
    }
  </g>
}
