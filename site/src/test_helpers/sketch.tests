// Lets tests write beds as text.
import ../bed { Chart, Direction, Line, Position, Rows, Site, Spot }
import ../clues { Clues, Count, Counted, Flower }
import ../genes { Gene, Pair }
import ../notes { Garden, Note, Notes }
import ../puzzle { Puzzle }
import ../rules { Cross, Rule, Tally }

pub fn site_at(row: Position, place: Position, gene: Gene = :color) -> Site {
  Site { spot: Spot { row, place }, gene }
}

pub fn count_of(direction: Direction, number: Position, counted: Counted, weak: Size) -> Count {
  Count { line: Line { direction, number }, counted, weak }
}

// Reads a word such as "P?" for each of the sites. Any sites that are left over stay blank.
pub fn noted(sites: [Site], text: Str) -> Notes {
  var chart = Chart.filled(Note.blank)
  for i, word in text.words().list() {
    note =
      Note.all.first_where(note => note.spelled(sites[i].gene) == word) else panic("no such note")
    chart.set(sites[i], note)
  }

  chart
}

pub fn spelled(sites: [Site], chart: Notes) -> Text {
  sites.map(site => chart.at(site).spelled(site.gene)).join(" ")
}

pub fn color_sites(rows: Rows) -> List<Site> { bed.sites_at(bed.spots(rows), [:color]) }

pub fn family() -> Rule {
  :cross(Cross.leading_to(site_at(1, 0)) else panic("it's a founder"))
}

pub fn top_row(counted: Counted, weak: Size) -> Rule {
  :tally(Tally(count_of(:across, 0, counted, weak), 3))
}

// A bed of three rows that's small enough to check by hand. All but its middle founder are seen.
//
//     Pp Tt     PP tt     Pp TT
//          Pp tt     PP Tt
//               Pp Tt
pub fn small_puzzle() -> Puzzle {
  answer = garden_of(3, "Pp Tt  PP tt  Pp TT   Pp tt  PP Tt   Pp Tt")
  seen = bed.spots(3).filter(spot => spot != Spot { row: 0, place: 1 })
  flowers = seen.map(spot => Flower.at(spot, answer))
  counts = [
    count_of(:down_right, 0, :color, 3),
    count_of(:down_right, 1, :color, 0),
    count_of(:across, 0, :color, 2),
    count_of(:across, 0, :height, 3),
    count_of(:down_left, 2, :height, 2),
    count_of(:down_right, 1, :height, 3),
  ]

  Puzzle.checked(Clues { rows: 3, flowers, counts }, answer, :direct) else panic("it's undecided")
}

fn garden_of(rows: Rows, text: Str) -> Garden {
  sites = bed.sites(rows)
  written = noted(sites, text)
  var garden = Chart.filled(Pair.carrier)
  for site in sites {
    garden.set(site, written.at(site).pair else panic("a pair is open"))
  }

  garden
}
