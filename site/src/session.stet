// The state of play in one bed.
import ./bed { Site, Spot }
import ./board { Board }
import ./genes { Gene }
import ./levels { BedName }
import ./notes { Note }
import ./rules { Finding }
import ./setter

pub helper session(name: BedName) {
  live puzzle = setter.set(name)
  var written: List<Finding> = []

  pub live board = Board(@puzzle, written: @written)
  pub var selected = Spot { row: 0, place: 0 }

  pub fn select(spot: Spot) { @selected = spot }

  // Choosing the note that's already there rubs it out.
  pub fn choose(gene: Gene, note: Note) {
    site = Site { spot: @selected, gene }
    is_there = @board.notes.at(site) == note
    write([Finding { site, note: if is_there { @puzzle.given.at(site) } else { note } }])
  }

  fn write(entries: [Finding]) {
    @written = Board(@puzzle, written: @written + entries).written()
  }
}
