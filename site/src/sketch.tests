// Lets tests write beds as text.
import ./bed { Chart, Direction, Line, Position, Rows, Site, Spot }
import ./clues { Count, Counted }
import ./genes { Gene }
import ./notes { Note, Notes }

pub fn site_at(row: Position, place: Position, gene: Gene = :color) -> Site {
  Site { spot: Spot { row, place }, gene }
}

pub fn count_of(direction: Direction, number: Position, counted: Counted, weak: Int) -> Count {
  Count { line: Line { direction, number }, counted, weak }
}

// Reads a word such as "P?" for each of the sites. Any sites that are left over stay blank.
pub fn noted(sites: [Site], text: Str) -> Notes {
  var chart = Chart.filled(Note.blank)
  for i, word in text.words().list() {
    note =
      Note.all.first_where(note => note.spelled(sites[i].gene) == word) else panic("no such note")
    chart.set(sites[i], note)
  }

  chart
}

pub fn spelled(sites: [Site], chart: Notes) -> Text {
  sites.map(site => chart.at(site).spelled(site.gene)).join(" ")
}

pub fn color_sites(rows: Rows) -> List<Site> { bed.sites_at(bed.spots(rows), [:color]) }
