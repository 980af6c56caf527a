// The state of play in one bed.
import storage
import extra/undo
import ./bed { Site, Spot, Way }
import ./explain
import ./filling { filled, rest_of }
import ./genes { Gene }
import ./hints { Hint, hint_for }
import ./levels { BedName }
import ./notes { Note }
import ./progress
import ./rules { Finding, Tally }
import ./saved_bed { SavedBed }
import ./setter
import ./trial { Ending, Trial, can_begin, can_suppose }

// What another tab has done to the bed since this one last showed it. With `ended_pencil`, a note
// that was meant for pencil would now go in ink.
type News = nothing | changed | ended_pencil

pub helper session(name: BedName) {
  live puzzle = setter.set(name)
  var history = undo.History<SavedBed>.new()
  live saved = storage.slot("bed/{name.slug()}", SavedBed {}, on.outside_change: forget_the_past())

  pub live ink = @saved.value.ink_on(@puzzle)
  pub live trial = @saved.value.trial_on(@ink)
  pub live hint_words = @saved.value.trial?.hint_words else []

  // The ink and the pencil together. Only the ink can solve a bed.
  pub live board = @trial?.board else @ink
  pub live is_solved = @ink.is_solved()

  // What's saved, without anything that had to be refused.
  live state = if @trial is some(trial) {
    SavedBed.of_trial(trial, hint_words: @hint_words)
  } else {
    SavedBed.of_ink(@ink)
  }

  pub var selected = Spot { row: 0, place: 0 }
  pub var hint: Hint? = none

  // "What if?" has been pressed, so the next note will be a supposition.
  pub var is_supposing = false
  pub live is_in_pencil = @is_supposing or @trial is not none

  pub live can_try = @trial is none and can_begin(@ink)
  pub live can_undo = @history.can_undo()
  pub live can_redo = @history.can_redo()
  pub live can_start_over = @state != SavedBed {}

  // What a hint's claims promise is for the board that it was made from.
  tested claim @hint is none or @hint == hint_for(@board)
  tested claim @hint is none or not @is_in_pencil

  pub fn select(spot: Spot) { @selected = spot }

  pub fn move(way: Way) { @selected = @selected.moved(way, @board.rows()) }

  pub fn can_choose(site: Site, note: Note) -> Bool {
    if @trial is some(trial) { return trial.can_pencil(site, note) }
    if @is_supposing {
      can_suppose(@ink, Finding { site, note })
    } else {
      @ink.can_write(site, note)
    }
  }

  // Choosing the note that's already there rubs it out.
  pub fn choose(gene: Gene, note: Note) {
    site = Site { spot: @selected, gene }

    // This goes by what the player saw. If another tab has just written the same note, they still
    // mean to write it, and not to rub it out.
    is_there = @board.notes.at(site) == note
    if catch_up() == :ended_pencil { return }
    if not @is_supposing {
      write([Finding { site, note: if is_there { beneath(site) } else { note } }])
    } else if Trial.begin(@ink, Finding { site, note }) is some(begun) {
      change_to(SavedBed.of_trial(begun))
    }
  }

  pub fn rub_out() {
    if @is_supposing or catch_up() == :ended_pencil { return }
    sites = bed.sites_at([@selected], Gene.all)
    write(sites.map(site => Finding { site, note: beneath(site) }))
  }

  // A trial leaves the ink alone, and only "Show me" pencils anything for the player.
  pub fn can_fill(tally: Tally) -> Bool {
    not @is_in_pencil and rest_of(tally, @ink.notes) is not none
  }

  pub fn fill_rest(tally: Tally) {
    _ = catch_up()
    if @is_in_pencil { return }
    if filled(@ink, tally) is some(after) { change_to(SavedBed.of_ink(after)) }
  }

  pub fn toggle_what_if() {
    if not @can_try { return }
    @is_supposing = not @is_supposing
    @hint = none
  }

  // It does nothing if another tab has just changed the trial, since the player hasn't seen that.
  pub fn end_trial(ending: Ending) {
    if catch_up() != :nothing { return }
    if @trial?.ended(ending) is some(after) { change_to(SavedBed.of_ink(after)) }
  }

  pub fn start_over() {
    _ = catch_up()
    change_to(SavedBed {})
  }

  pub fn go_back() {
    _ = catch_up()
    var step = @state
    if @history.undo(edit step) { keep(step) }
  }

  pub fn go_forward() {
    _ = catch_up()
    var step = @state
    if @history.redo(edit step) { keep(step) }
  }

  pub fn ask_for_hint() {
    if not @is_in_pencil { @hint = hint_for(@ink) }
  }

  pub fn dismiss_hint() { @hint = none }

  pub fn follow_hint() {
    _ = catch_up()
    if @hint is some(hint) { write(hint.remedy(@ink)) }
  }

  pub fn show_hint() {
    _ = catch_up()
    if @hint is some(hint)
        and hint is :deduction(deduction)
        and hint.as_trial(@ink) is some(shown) {
      words = explain.argument(deduction, @ink.notes, @ink.rows())
      change_to(SavedBed.of_trial(shown, hint_words: words))
    }
  }

  // What rubbing out goes back to.
  fn beneath(site: Site) -> Note { @trial?.beneath(site) else @puzzle.given.at(site) }

  // A solved bed takes no more notes, so that a stray key can't spoil it.
  fn write(take entries: List<Finding>) {
    if @trial is some(trial) {
      after = trial.after_penciling(entries)
      if after.board.notes != trial.board.notes { change_to(SavedBed.of_trial(after)) }
    } else if not @is_solved {
      change_to(SavedBed.of_ink(@ink.after_writing(entries)))
    }
  }

  fn change_to(take state: SavedBed) {
    if state == @state { return }
    @history.record(@state)
    keep(state)
  }

  // A hint is about the notes as they were, so any change ends it.
  fn keep(take state: SavedBed) {
    @saved.set(state)
    @hint = none
    @is_supposing = false
    if @is_solved { progress.record_solved(name) }
  }

  // A save replaces all of a bed's notes, so each change begins here, by reading any that another
  // tab has saved and the browser hasn't yet told of.
  fn catch_up() -> News {
    (seen, was_in_pencil) = (copy @state, @is_in_pencil)
    @saved.read_again()
    if @state == seen { return :nothing }
    if was_in_pencil and not @is_in_pencil { :ended_pencil } else { :changed }
  }

  // This runs whenever another tab's save is read. An undo here would now wipe out that tab's work.
  fn forget_the_past() {
    @history.clear()
    @hint = none
    if not @can_try { @is_supposing = false }
  }
}
