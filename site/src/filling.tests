// Compares "Fill the rest" with a plain model of what README.md says of it. The model works on
// pairs as they're spelled, and uses none of the game's code. Keep it that way.
import ./bed
import ./levels { BedName, Level }
import ./test_helpers/beds { scribbled }
import ./test_helpers/plain
import ./test_helpers/sketch { color_sites, count_of, noted, spelled }

fn rest_of_row(pairs: Str, weak: Size) -> Allele? {
  rest_of(Tally(count_of(:across, 0, :color, weak), 3), noted(color_sites(3), pairs))
}

test "the rest is strong if the count is made, and weak if it takes every open copy" {
  expect List.filled_by(7, weak => rest_of_row("Pp ?p ??", weak))
    == [none, none, :strong, none, none, :weak, none]
}

test "a full line has no rest, whether it's met or not" {
  expect rest_of_row("Pp pp PP", each(0..=6)) is none
}

test "a line has no rest if its last open pair needs one copy of each kind" {
  expect rest_of_row("Pp ?? PP", 2) is none
}

// The pairs are those of a whole bed, in reading order.
fn plainly_filled(pairs: [Text], sum: plain.Sum) -> Text? {
  letters = sum.terms.map(at => pairs[at]).join("")
  found = letters.bytes.count(letter => letter is 'p' | 't')
  open = letters.bytes.count(letter => letter == '?')
  if open == 0 or (found != sum.total and found + open != sum.total) { return none }

  var after: List<Text> = pairs
  for at in sum.terms {
    weak = if at % 2 == 0 { "p" } else { "t" }
    after[at] = pairs[at].replace("?", if found == sum.total { weak.upper_ascii() } else { weak })
  }

  after.join(" ")
}

test "each line is filled as the plain model fills it, with right and wrong notes" {
  set_time_limit(120s)
  level = each(Level.all)
  var seen = Set<Allele?>()
  for number in 1..=12 {
    board = scribbled(BedName { level, number }, u32(number), right: 2, untouched: 1)
    sites = bed.sites(level.rows)
    pairs = sites.map(site => board.notes.at(site).spelled(site.gene))
    sums = plain.sums_of(board.puzzle.clues)
    for at, tally in board.tallies() {
      expect filled(board, tally).map(after => spelled(sites, after.notes))
        == plainly_filled(pairs, sums[at])
      seen.add(rest_of(tally, board.notes))
    }
  }

  expect seen.size == 3
}
