// The state of play in one bed.
import json { Json }
import storage
import extra/undo
import ./bed { Site, Spot, Way }
import ./board { Board }
import ./genes { Gene }
import ./hints { Hint, hint_for }
import ./levels { BedName }
import ./notes { Note }
import ./progress
import ./rules { Finding }
import ./setter

data SavedBed { written: List<Finding> = [] }
SavedBed is Json

pub helper session(name: BedName) {
  live puzzle = setter.set(name)
  var history = undo.History<List<Finding>>.new()

  // After another tab has written in this bed, an undo here would wipe out its work.
  live saved = storage.slot("bed/{name.slug()}", SavedBed {}, on.outside_change: forget_the_past())

  pub live board = Board(@puzzle, written: @saved.value.written)
  pub var selected = Spot { row: 0, place: 0 }
  pub var hint: Hint? = none
  pub live can_undo = @history.can_undo()
  pub live can_redo = @history.can_redo()

  // What a hint's claims promise is for the board that it was made from.
  tested claim @hint is none or @hint == hint_for(@board)

  pub fn select(spot: Spot) { @selected = spot }

  pub fn move(way: Way) { @selected = @selected.moved(way, @board.rows()) }

  // Choosing the note that's already there rubs it out.
  pub fn choose(gene: Gene, note: Note) {
    site = Site { spot: @selected, gene }
    is_there = @board.notes.at(site) == note
    write([Finding { site, note: if is_there { @puzzle.given.at(site) } else { note } }])
  }

  pub fn rub_out() {
    sites = bed.sites_at([@selected], Gene.all)
    write(sites.map(site => Finding { site, note: @puzzle.given.at(site) }))
  }

  pub fn start_over() {
    catch_up()
    change_to([])
  }

  pub fn go_back() {
    catch_up()
    var entries = @board.written()
    if @history.undo(edit entries) { keep(entries) }
  }

  pub fn go_forward() {
    catch_up()
    var entries = @board.written()
    if @history.redo(edit entries) { keep(entries) }
  }

  pub fn ask_for_hint() { @hint = hint_for(@board) }

  pub fn dismiss_hint() { @hint = none }

  pub fn follow_hint() {
    catch_up()
    if @hint is some(hint) { write(hint.remedy(@board)) }
  }

  // A solved bed takes no more notes, so that a stray key can't spoil it.
  fn write(take entries: List<Finding>) {
    catch_up()
    if @board.is_solved() { return }
    change_to(@board.after_writing(entries).written())
  }

  fn change_to(take entries: List<Finding>) {
    if entries == @board.written() { return }
    @history.record(@board.written())
    keep(entries)
  }

  // A hint is about the notes as they were, so any change ends it.
  fn keep(take entries: List<Finding>) {
    @saved.set(SavedBed { written: entries })
    @hint = none
    if @board.is_solved() { progress.record_solved(name) }
  }

  // A save replaces all of a bed's notes, so each change first reads any that another tab has saved
  // and the browser hasn't yet told of. Those end the history and the hint, as usual.
  fn catch_up() { @saved.read_again() }

  fn forget_the_past() {
    @history.clear()
    @hint = none
  }
}
