import ./test_helpers/sketch { site_at, small_puzzle, spelled }

fn filled_in() -> Board {
  var board = Board(small_puzzle())
  for site in bed.sites(3) {
    board.write(site, Note.of_pair(board.puzzle.peek().at(site)))
  }

  board
}

test "a new board has only what the flowers show" {
  board = Board(small_puzzle())
  expect spelled(bed.sites(3), board.notes) == "P? T? ?? ?? P? T? P? tt P? T? P? T?"
  expect board.written().is_empty() and board.blooms() == 0 and not board.is_solved()
}

test "a note that goes against a flower, or is outside the bed, is refused" {
  var board = Board(small_puzzle())
  board.write(site_at(0, 0), :both_weak)
  board.write(site_at(0, 0), :blank)
  board.write(site_at(2, 1), :both_weak)
  expect board.notes == board.puzzle.given
}

test "a plant blooms when both its pairs are settled, even by a guess that's wrong" {
  var board = Board(small_puzzle())
  spot = Spot { row: 0, place: 2 }
  board.write(Site { spot, gene: :color }, :both_strong)
  expect board.growth(spot) == :growing
  board.write(Site { spot, gene: :height }, :both_strong)
  expect board.growth(spot) == :blooming and board.blooms() == 1
}

test "a plant wilts if its parents couldn't have borne it" {
  var board = filled_in()
  board.write(site_at(0, 0, gene: :height), :both_strong)
  expect bed.spots(3).map(spot => board.growth(spot))
    == [:blooming, :blooming, :blooming, :wilted, :blooming, :blooming]
}

test "the answer solves the bed, and any change to it breaks a rule" {
  solved = filled_in()
  expect solved.is_solved() and solved.blooms() == 6
  for site in bed.sites(3) {
    for pair in genes.Pair.all {
      var board = copy solved
      board.write(site, Note.of_pair(pair))
      is_unchanged = board.notes == solved.notes
      expect board.is_solved() == is_unchanged and board.broken_rules().is_empty() == is_unchanged
    }
  }
}

test "what's written restores the board" (entries: List<Finding>) {
  board = Board(small_puzzle(), written: entries)
  expect Board(small_puzzle(), written: board.written()).notes == board.notes
}
