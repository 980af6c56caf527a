// Draws one pea plant, rooted at (0, 0), as far as its color and height are known.
import ./genes { Allele }

pub type Stage = in_bud | in_flower | in_bloom

// Where a leaf, a flower or a pod is attached, which way it leans in degrees, and how large it is.
data Sprig { x: Int, y: Int, lean: Int, size: F64 }

// `crown` carries the plant's one bud or flower, and the others appear when it blooms.
data Habit { stem: Text, leaves: List<Sprig>, crown: Sprig, blooms: List<Sprig> = [] }

fn sprig(x: Int, y: Int, lean: Int, size: F64) -> Sprig { Sprig { x, y, lean, size } }

const seedling = Habit {
  stem: "M0 0C-2-8 2-13 0-21",
  leaves: [sprig(0, -13, -155, 0.75), sprig(0, -15, -30, 0.75)],
  crown: sprig(0, -27, 0, 0.85),
}

const short_vine = Habit {
  stem: "M0 0C-4-10 4-18 0-30M0-8Q-14-10-24-21M0-7Q14-9 24-20",
  leaves: [
    sprig(-1, -4, -172, 1.0), sprig(1, -4, -8, 1.0), sprig(-2, -13, -140, 0.95),
    sprig(2, -13, -40, 0.95), sprig(-19, -16, -170, 0.7), sprig(19, -15, -10, 0.7),
  ],
  crown: sprig(0, -33, 0, 1.0),
  blooms: [sprig(-28, -25, -28, 0.88), sprig(28, -24, 28, 0.88)],
}

const tall_vine = Habit {
  stem: "M0 0C-8-12 8-22 1-34S-7-54 0-74M-2-48Q-14-48-22-56M3-32Q16-33 23-42",
  leaves: [
    sprig(-2, -7, -165, 0.9), sprig(1, -14, -20, 0.9), sprig(2, -28, -160, 0.95),
    sprig(-2, -52, -25, 0.9), sprig(-14, -50, -190, 0.65), sprig(14, -35, 10, 0.65),
  ],
  crown: sprig(0, -77, 0, 1.0),
  blooms: [sprig(-26, -60, -26, 0.88), sprig(27, -47, 26, 0.88)],
}

table habit_of(height: Allele?) -> Habit {
  none          => seedling
  some(:weak)   => short_vine
  some(:strong) => tall_vine
}

pub view Plant(color: Allele?, height: Allele?, stage: Stage) {
  live habit = habit_of(height)

  <g class="plant" data-color={color?.name} data-height={height?.name} data-stage={stage.name}>
    <ellipse class="mound" rx="20" ry="5"/>
    // A new height is a new vine, which grows from the ground.
    <g class="vine" key={height}>
      if height == :strong { <path class="cane" d="M4 2L2-92"/> }
      <path class="stem" d={@habit.stem}/>
      for i, leaf in @habit.leaves key i { <At sprig={leaf}><Leaf/></At> }
      if stage == :in_bloom {
        for i, bloom in @habit.blooms key i { <At sprig={bloom}><Flower/></At> }
      }
      <At sprig={@habit.crown}>
        if stage != :in_bud {
          <Flower/>
        } else if color is not none {
          <Bud/>
        } else {
          <path class="tendril" d="M0 8C0-2 10-6 10 0C10 4 4 4 5 0"/>
        }
      </At>
    </g>
  </g>
}

pub view PlantIcon(color: Allele, height: Allele) {
  <svg viewBox="-36 -98 72 106" width="56" aria-hidden="true">
    <Plant color={color} height={height} stage={:in_flower}/>
  </svg>
}

view At(sprig: Sprig, children: view()) {
  <g transform="translate({sprig.x} {sprig.y}) rotate({sprig.lean}) scale({sprig.size})">
    children()
  </g>
}

view Leaf() {
  <path class="leaf" d="M0 0C5-10 19-10 26 0C19 9 5 9 0 0Z"/>
  <path class="vein" d="M2 0H19"/>
}

view Bud() {
  <g class="bud">
    <path class="banner" d="M0 6C-9 2-7-10 1-14C7-8 8 2 0 6Z"/>
    <path class="leaf" d="M0 8C-6 7-8 2-7-2L-2 2L0-3L3 2L7-2C8 3 5 7 0 8Z"/>
  </g>
}

// A pea flower has a broad banner at the back, and two wings that close over its keel.
view Flower() {
  <g class="flower">
    <path
      class="banner"
      d="M0 9C-12 10-19 2-17-7C-15-16-5-17 0-12C5-17 15-16 17-7C19 2 12 10 0 9Z"
    />
    <path class="streaks" d="M0 0V-9M-3 1L-10-7M3 1L10-7"/>
    <path class="wing" d="M0-2C-7-3-11 4-8 10C-6 14-1 14 0 11Z"/>
    <path class="wing" d="M0-2C7-3 11 4 8 10C6 14 1 14 0 11Z"/>
    <path class="keel" d="M0 1C3 5 2 10 0 13C-2 10-3 5 0 1Z"/>
  </g>
}
