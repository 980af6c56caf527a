// The shape of a bed. It's a triangle that stands on its tip, with the founders in row 0, and each
// row has one plant fewer than the row above it.
import ./genes { Gene }

pub const most_rows = 7

pub type Rows = Int where 2 <= it <= most_rows
pub type Position = Int where 0 <= it < most_rows

// Where a plant grows. `place` counts from the left end of its row.
pub data Spot { row: Position, place: Position }

pub fn Spot.is_in(self, rows: Rows) -> Bool { @row + @place < rows }

// The spots of a bed, in reading order.
pub fn spots(rows: Rows) -> List<Spot> {
  claim every spot: Spot { result.has(spot) == spot.is_in(rows) }
  claim result.all_distinct(spot => spot)

  var found = List<Spot>()
  for row in 0..rows {
    for place in 0..rows - row { found.push(Spot { row, place }) }
  }

  found
}

// The two plants above this one, from left to right. A founder has none.
pub fn Spot.parents(self) -> (Spot, Spot)? {
  // Every plant below the top row has parents, and they're side by side in the row above.
  claim if @is_in(most_rows) { (result is none) == (@row == 0) }
  claim if result is some((left, right)) {
    left.row + 1 == @row
      and right.row == left.row
      and left.place == @place
      and right.place == @place + 1
  }

  row = try Position.of(@row - 1)
  next_place = try Position.of(@place + 1)
  (Spot { row, place: @place }, Spot { row, place: next_place })
}

pub type Way = left | right | up | down

// The neighbor that an arrow key leads to. Up and down zigzag, to stay in about the same column.
pub fn Spot.moved(self, way: Way, rows: Rows) -> Spot {
  claim result.is_in(rows)

  (wanted_row, wanted_place) = match way {
    :left => (Int(@row), @place - 1)
    :right => (Int(@row), @place + 1)
    :up => (@row - 1, @place + 1 - @row % 2)
    :down => (@row + 1, @place - @row % 2)
  }

  if wanted_row < 0 and @is_in(rows) { return self }
  row = wanted_row.clamp(0, rows - 1)
  Spot { row, place: wanted_place.clamp(0, rows - 1 - row) }
}

pub type Direction = across | down_right | down_left

// A straight line of plants, from one edge of the bed to another. The lines across are numbered
// from the top, and a slanting line has the number of the founder that it starts from.
pub data Line { direction: Direction, number: Position }

pub fn Line.passes(self, spot: Spot) -> Bool {
  match @direction {
    :across => spot.row == @number
    :down_right => spot.place == @number
    :down_left => spot.row + spot.place == @number
  }
}

// The pedigree alone says who is on a line. A line across is one generation. A slanting line starts
// at its founder, and takes in the offspring of each of its plants on the side that it leans to.
claim every line: Line, spot: Spot {
  if spot.is_in(most_rows) {
    line.passes(spot) == match (line.direction, spot.parents()) {
      (:across, none) => line.number == 0
      (:across, some((left, _))) =>
        line.number > 0 and Line { ..line, number: line.number - 1 }.passes(left)
      (:down_right | :down_left, none) => spot.place == line.number
      (:down_right, some((left, _))) => line.passes(left)
      (:down_left, some((_, right))) => line.passes(right)
    }
  }
}

pub fn Line.spots(self, rows: Rows) -> List<Spot> {
  claim every spot: Spot { result.has(spot) == (spot.is_in(rows) and @passes(spot)) }
  claim result.all_distinct(spot => spot)

  spots(rows).filter(spot => @passes(spot))
}

// Whether a bed has two plants or more on this line. A count of a single plant would give it away.
pub fn Line.is_in(self, rows: Rows) -> Bool {
  if @direction == :down_left { 1 <= @number < rows } else { @number < rows - 1 }
}

pub fn lines(rows: Rows) -> List<Line> {
  claim every line: Line { result.has(line) == line.is_in(rows) }

  lines_toward(:across, rows) + lines_toward(:down_right, rows) + lines_toward(:down_left, rows)
}

fn lines_toward(direction: Direction, rows: Rows) -> List<Line> {
  claim every line: Line {
    result.has(line) == (line.direction == direction and line.is_in(rows))
  }

  var found = List<Line>()
  for number in 0..rows { found.push(Line { direction, number }) }
  found.filter(line => line.is_in(rows))
}

// One gene of one plant, which is where a pair goes.
pub data Site { spot: Spot, gene: Gene }

// The same gene in the plant's two parents.
pub fn Site.parents(self) -> (Site, Site)? {
  claim result?.0.spot == @spot.parents()?.0 and result?.1.spot == @spot.parents()?.1
  claim if result is some((left, right)) { left.gene == @gene and right.gene == @gene }

  (left, right) = try @spot.parents()
  (Site { spot: left, gene: @gene }, Site { spot: right, gene: @gene })
}

pub fn sites(rows: Rows) -> List<Site> {
  claim every site: Site { result.has(site) == site.spot.is_in(rows) }

  sites_at(spots(rows), Gene.all)
}

pub fn sites_at(places: [Spot], genes: [Gene]) -> List<Site> {
  claim every site: Site {
    result.has(site) == (places.has(site.spot) and genes.has(site.gene))
  }

  spec is_once_each = places.all_distinct(spot => spot) and genes.all_distinct(gene => gene)
  claim if is_once_each { result.all_distinct(site => site) }

  var found = List<Site>()
  for at, spot in places {
    invariant every site in found { places[..at].has(site.spot) }

    for gene in genes { found.push(Site { spot, gene }) }
  }

  found
}

const chart_size = most_rows * most_rows * 2

// A value for each site of a bed of any size.
pub type Chart<T> { cells: [T; chart_size] }

pub fn Chart.filled<T: Copy>(value: T) -> Chart<T> { Chart { cells: [value; chart_size] } }

pub fn Chart.at(self, site: Site) -> read T { @cells[site.index()] }

pub fn Chart.set(edit self, site: Site, take value: T) { @cells[site.index()] = value }

fn Site.index(self) -> Int { (@spot.row * most_rows + @spot.place) * 2 + Int(@gene) }

// No two sites share a cell.
claim every a: Site, b: Site { (a.index() == b.index()) == (a == b) }
