import ./test_helpers/plain

fn pairs_of(places: [Spot]) -> List<(Int, Int)> { places.map(spot => (spot.row, spot.place)) }

test "a bed narrows by one plant in each row" {
  expect pairs_of(spots(3)) == [(0, 0), (0, 1), (0, 2), (1, 0), (1, 1), (2, 0)]
  expect spots(7).size == 28 and sites(7).size == 56
}

test "a plant's parents are the two above it" {
  expect Spot { row: 0, place: 1 }.parents() is none
  expect Spot { row: 2, place: 1 }.parents()
    == (Spot { row: 1, place: 1 }, Spot { row: 1, place: 2 })
}

test "lines run from edge to edge in three directions" {
  expect pairs_of(Line { direction: :across, number: 1 }.spots(4)) == [(1, 0), (1, 1), (1, 2)]
  expect pairs_of(Line { direction: :down_right, number: 1 }.spots(4)) == [(0, 1), (1, 1), (2, 1)]
  expect pairs_of(Line { direction: :down_left, number: 2 }.spots(4)) == [(0, 2), (1, 1), (2, 0)]
  expect lines(4).size == 9
}

test "setting one site of a chart leaves the others alone" (site: Site, other: Site) {
  var chart = Chart.filled(0)
  chart.set(site, 1)
  expect chart.at(other) == if other == site { 1 } else { 0 }
}

test "the arrows stop at the edges, and up undoes down" {
  corner = Spot { row: 0, place: 0 }
  expect corner.moved(:left, 4) == corner and corner.moved(:up, 4) == corner
  expect Spot { row: 0, place: 3 }.moved(:down, 4) == Spot { row: 1, place: 2 }
  for spot in [Spot { row: 0, place: 2 }, Spot { row: 1, place: 2 }] {
    expect spot.moved(:down, 7).moved(:up, 7) == spot
  }
}

test "in a bed of any size, each line has the plants that a walk along it meets, in that order" {
  for rows in 2..=most_rows {
    for direction in Direction.all {
      for number in 0..most_rows {
        line = Line { direction, number }
        met = plain.walk(line, rows)
        expect pairs_of(line.spots(rows)) == met and lines(rows).has(line) == (met.size >= 2)
      }
    }
  }
}
