import ./test_helpers/sketch { site_at, small_puzzle, spelled }

// In the small puzzle, A2 wasn't seen in flower, so both its pairs are wholly open.
const a2 = site_at(0, 1)

fn supposing(ink: Board, site: Site, note: Note) -> Trial {
  Trial.begin(ink, Finding { site, note }) else panic("that can't be supposed")
}

fn inked(site: Site, note: Note) -> Board {
  Board(small_puzzle(), written: [Finding { site, note }])
}

test "a supposition has to add to the ink, inside the bed" {
  ink = inked(a2, :one_strong)
  expect Note.all.filter(note => Trial.begin(ink, Finding { site: a2, note }) is not none)
    == [:both_strong, :one_of_each]
  expect Trial.begin(ink, Finding { site: site_at(2, 1), note: :both_weak }) is none
}

test "no trial begins while the ink breaks a rule" {
  supposed = Finding { site: site_at(0, 0), note: :one_of_each }
  expect Trial.begin(inked(a2, :both_weak), supposed) is none
  expect Trial.begin(inked(a2, :both_strong), supposed) is not none
}

test "pencil can add to the supposition, and go back to it, but no further" {
  trial = supposing(Board(small_puzzle()), a2, :one_strong)
    .after_penciling([Finding { site: a2, note: :one_of_each }])
  left = Note.all.map(note => trial.after_penciling([Finding { site: a2, note }]).board.notes)
  expect left.map(notes => spelled([a2], notes)) == ["Pp", "P?", "Pp", "PP", "Pp", "Pp"]
}

test "dropping a trial leaves the ink, and keeping it inks the pencil, even if it's wrong" {
  trial = supposing(inked(a2, :one_strong), site_at(0, 0), :both_strong)
    .after_penciling([Finding { site: a2, note: :one_of_each }])
  expect trial.ended(:drop).map(ink => spelled([site_at(0, 0), a2], ink.notes)) == "P? P?"
  expect trial.ended(:keep).map(ink => spelled([site_at(0, 0), a2], ink.notes)) == "PP Pp"
}

test "what's penciled restores the trial" (entries: List<Finding>) {
  begun = supposing(Board(small_puzzle()), a2, :one_strong)
  trial = begun.after_penciling(entries)
  expect begun.after_penciling(trial.penciled()).board.notes == trial.board.notes
}
