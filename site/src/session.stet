// The state of play in one bed.
import ./bed { Site, Spot }
import ./board { Board }
import ./genes { Gene }
import ./hints { Hint, hint_for }
import ./levels { BedName }
import ./notes { Note }
import ./rules { Finding }
import ./setter

pub helper session(name: BedName) {
  live puzzle = setter.set(name)
  var written: List<Finding> = []

  pub live board = Board(@puzzle, written: @written)
  pub var selected = Spot { row: 0, place: 0 }

  pub var hint: Hint? = none

  pub fn select(spot: Spot) { @selected = spot }

  // Choosing the note that's already there rubs it out.
  pub fn choose(gene: Gene, note: Note) {
    site = Site { spot: @selected, gene }
    is_there = @board.notes.at(site) == note
    write([Finding { site, note: if is_there { @puzzle.given.at(site) } else { note } }])
  }

  pub fn ask_for_hint() { @hint = hint_for(@board) }

  pub fn dismiss_hint() { @hint = none }

  pub fn follow_hint() {
    if @hint is some(hint) { write(hint.remedy(@board)) }
  }

  // A hint is about the notes as they were, so any change ends it.
  fn write(take entries: List<Finding>) {
    @written = Board(@puzzle, written: @written + entries).written()
    @hint = none
  }
}
