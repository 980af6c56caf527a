// Where things go in the drawing of a bed. The first founder is rooted at (0, 0), and y runs down.
import math
import ./bed { Direction, Line, Rows, Site, Spot }
import ./genes { Gene }

const column_width = 138.0
const row_height = 134.0

// A plant and its two pods have their middle this far above its root.
const middle_height = 28.0

// The soil reaches this far beyond the middles of the outermost plants.
const soil_margin = 84.0

pub data Point { x: F64, y: F64 }

fn Point.plus(self, step: Point, times: F64) -> Point {
  Point { x: @x + step.x * times, y: @y + step.y * times }
}

fn Point.text(self) -> Text { "{@x.to_fixed(1)} {@y.to_fixed(1)}" }

pub fn root(spot: Spot) -> Point {
  Point { x: (F64(spot.place) + F64(spot.row) / 2.0) * column_width, y: F64(spot.row) * row_height }
}

fn middle(spot: Spot) -> Point { Point { ..root(spot), y: root(spot).y - middle_height } }

// How far a pod's middle is from its plant's root.
pub table pod_offset(gene: Gene) -> Point {
  :color  => Point { x: -28.5, y: 20.0 }
  :height => Point { x: 28.5, y: 20.0 }
}

pub fn pod(site: Site) -> Point { root(site.spot).plus(pod_offset(site.gene), 1.0) }

// The drawing starts here, and is large enough to have room for the tags.
const top_left = Point { x: -120.0, y: -196.0 }

fn extent(rows: Rows) -> Point {
  Point { x: F64(rows - 1) * column_width + 304.0, y: F64(rows - 1) * row_height + 340.0 }
}

pub fn view_box(rows: Rows) -> Text { "{top_left.text()} {extent(rows).text()}" }

// The edge of the soil, which is a triangle with round corners.
pub fn outline(rows: Rows) -> Text {
  left = middle(Spot { row: 0, place: 0 })
  right = middle(Spot { row: 0, place: rows - 1 })
  tip = middle(Spot { row: rows - 1, place: 0 })

  // Each of these is one unit long, and points straight out of a side.
  slope = (row_height * row_height + column_width * column_width / 4.0).sqrt()
  out_right = Point { x: row_height / slope, y: column_width / 2.0 / slope }
  out_left = Point { ..out_right, x: -out_right.x }
  out_top = Point { x: 0.0, y: -1.0 }

  corners = [
    corner(left, out_left, out_top),
    corner(right, out_top, out_right),
    corner(tip, out_right, out_left),
  ]
  "M{corners.join("L")}Z"
}

fn corner(center: Point, from: Point, to: Point) -> Text {
  (start, end) = (center.plus(from, soil_margin), center.plus(to, soil_margin))
  "{start.text()}A{soil_margin} {soil_margin} 0 0 1 {end.text()}"
}

// The two runners that come down from a plant's parents to its root.
pub fn runners(spot: Spot) -> Text {
  (left, right) = spot.parents() else return ""
  runner(root(left), root(spot)) + runner(root(right), root(spot))
}

fn runner(from: Point, to: Point) -> Text {
  "M{from.x} {from.y + 30.0}V{to.y - 56.0}Q{from.x} {to.y - 4.0} {to.text()}"
}

// Each direction has its tags along a side of its own. This is one step from a tag into the bed.
table inward(direction: Direction) -> Point {
  :across     => Point { x: -column_width, y: 0.0 }
  :down_right => Point { x: column_width / 2.0, y: row_height }
  :down_left  => Point { x: column_width / 2.0, y: -row_height }
}

// The line's plant that's nearest to its tag, and the one that's farthest.
fn ends(line: Line, rows: Rows) -> (Point, Point) {
  spots = line.spots(rows)
  (first, last) = (middle(spots[0]), middle(spots[spots.size - 1]))
  if line.direction == :down_right { (first, last) } else { (last, first) }
}

pub fn tag(line: Line, rows: Rows) -> Point {
  steps = match line.direction {
    :across => 0.98
    :down_right => 0.92
    :down_left => if line.number == rows - 1 { 0.94 } else { 1.04 }
  }

  ends(line, rows).0.plus(inward(line.direction), -steps)
}

// The way that a tag's arrow points, in degrees clockwise from the right.
pub fn heading(line: Line) -> F64 {
  step = inward(line.direction)
  step.y.atan2(step.x) * 180.0 / math.pi
}

// The string that runs from a tag along its whole line.
pub fn twine(line: Line, rows: Rows) -> Text {
  "M{tag(line, rows).text()}L{ends(line, rows).1.text()}"
}

test "a plant is rooted halfway between its parents, one row down" {
  expect root(Spot { row: 1, place: 1 }) == Point { x: 207.0, y: 134.0 }
}

test "a tag points through the middle of each plant that it counts, and well clear of any other" {
  for rows in 2..=bed.most_rows {
    for line in bed.lines(rows) {
      from = tag(line, rows)
      for spot in bed.spots(rows) {
        angle = (middle(spot).y - from.y).atan2(middle(spot).x - from.x) * 180.0 / math.pi
        off = (angle - heading(line)).abs()
        expect if line.passes(spot) { off < 0.001 } else { 5.0 < off < 355.0 }
      }
    }
  }
}

test "a tag's twine runs to the far end of its line" {
  expect twine(Line { direction: :across, number: 1 }, 4) == "M480.2 106.0L69.0 106.0"
  expect twine(Line { direction: :down_right, number: 1 }, 4) == "M74.5 -151.3L276.0 240.0"
  expect twine(Line { direction: :down_left, number: 2 }, 4) == "M66.2 379.4L276.0 -28.0"
}

test "a runner comes down from each parent to the plant's root" {
  expect runners(Spot { row: 1, place: 0 })
    == "M0 30V78Q0 130 69.0 134.0M138 30V78Q138 130 69.0 134.0"
}
