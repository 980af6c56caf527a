// Draws the whole bed: its soil, its plants with their pairs, and the tags on its lines.
import ./bed { Line, Site, Spot }
import ./bees { Bees }
import ./board { Board }
import ./genes { Gene }
import ./layout
import ./plant { Plant, Stage }
import ./pod { Pod }
import ./tag { Tag }
import ./wording

// `board` has the ink and any pencil together.
pub view BedView(board: Board, ink: Board, selected: Spot, hinted: [Site], on.select: Spot) {
  live rows = board.rows()

  <svg
    class="bed"
    class.solved={ink.is_solved()}
    viewBox={layout.view_box(@rows)}
    role="group"
    aria-label="The flower bed"
  >
    <radialGradient id="glow">
      <stop offset="0" stop-color="#ffe9a3" stop-opacity="0.4"/>
      <stop offset="1" stop-color="#ffe9a3" stop-opacity="0"/>
    </radialGradient>
    <path class="edging" d={layout.outline(@rows)}/>
    <path class="bricks" d={layout.outline(@rows)}/>
    <path class="soil" d={layout.outline(@rows)}/>
    <path class="runners" d={bed.spots(@rows).map(spot => layout.runners(spot)).join("")}/>
    for spot in bed.spots(@rows) if board.growth(spot) == :wilted key spot {
      <path class="runners broken" d={layout.runners(spot)}/>
    }
    for line in board.puzzle.clues.counted_lines() key line {
      <CountedLine board={board} line={line} is_lit={line.passes(selected)}/>
    }
    for spot in bed.spots(@rows) key spot {
      <Planting
        board={board}
        ink={ink}
        spot={spot}
        is_selected={spot == selected}
        on.select={on.select(spot)}
      />
    }
    for site in hinted key site {
      at = layout.pod(site)
      <rect class="hinted" x={at.x - 30.0} y={at.y - 17.0} width="60" height="34" rx="17"/>
    }
    if ink.is_solved() { <Bees rows={@rows}/> }
  </svg>
}

pub fn plant_id(spot: Spot) -> HtmlName { "plant-{spot.row}-{spot.place}" }

view Planting(board: Board, ink: Board, spot: Spot, is_selected: Bool, on.select) {
  live root = layout.root(spot)
  live color = board.notes.at(Site { spot, gene: :color })
  live height = board.notes.at(Site { spot, gene: :height })

  <g
    class="planting"
    id={plant_id(spot)}
    data-growth={board.growth(spot).name}
    role="button"
    tabindex={if is_selected { 0 } else { -1 }}
    aria-pressed={is_selected}
    aria-label={wording.plant_label(board, ink, spot)}
    on.click={on.select()}
    on.keydown.enter={on.select()}
    transform="translate({@root.x} {@root.y})"
  >
    <rect class="plot" x="-65" y="-95" width="130" height="135" rx="24"/>
    <ellipse class="glow" cy="-34" rx="62" ry="58" fill="url(#glow)"/>
    <g class="sway" style.animation-delay="{spot.row * 180 + spot.place * 120}ms">
      <Plant color={@color.look()} height={@height.look()} stage={stage_of(board, spot)}/>
    </g>
    <g class="name" class.seen={board.puzzle.clues.flower_at(spot) is not none}>
      <rect x="-59" y="-14" width="26" height="17" rx="4"/>
      <text x="-46" y="-1">{wording.plant_name(spot)}</text>
    </g>
    <rect class="tray" x="-57" y="5" width="114" height="30" rx="15"/>
    for gene in Gene.all {
      at = layout.pod_offset(gene)
      site = Site { spot, gene }
      <g transform="translate({at.x} {at.y})">
        <Pod gene={gene} note={board.notes.at(site)} ink={ink.notes.at(site)}/>
      </g>
    }
  </g>
}

fn stage_of(board: Board, spot: Spot) -> Stage {
  if board.growth(spot) == :blooming {
    :in_bloom
  } else if board.puzzle.clues.flower_at(spot) is not none {
    :in_flower
  } else {
    :in_bud
  }
}

view CountedLine(board: Board, line: Line, is_lit: Bool) {
  live rows = board.rows()
  live tallies = board.tallies_on(line)
  live at = layout.tag(line, @rows)
  live label = @tallies.map(tally => "{wording.holds(tally.count, @rows)}.").join(" ")

  <g
    class="line"
    class.lit={is_lit}
    class.broken={@tallies.any(tally => board.standing(tally) == :broken)}
    role="img"
    aria-label={@label}
  >
    <path class="twine" d={layout.twine(line, @rows)}/>
    <g transform="translate({@at.x} {@at.y})">
      <path class="arrow" d="M0-3H44V-9L60 0L44 9V3H0Z" transform="rotate({layout.heading(line)})"/>
      for i, tally in @tallies key i {
        <g transform="translate(0 {i * 34 - (@tallies.size - 1) * 17})">
          <Tag count={tally.count} standing={board.standing(tally)}/>
        </g>
      }
    </g>
  </g>
}
