// Makes the puzzles. It grows a garden, shows some of its flowers, and then adds counts wherever a
// pair would remain undecided. Nothing here has to be trusted, since `Puzzle.checked` has the last
// word.
import random { Rng }
import ./bed { Chart, Rows, Site }
import ./clues { Clues, Count, Counted, Flower, weak_copies }
import ./genes { Allele, Gene, Pair }
import ./levels { BedName, Level }
import ./notes { Garden }
import ./puzzle { Puzzle }
import ./rules { rules_of }
import ./solver { Reasoning }

pub fn set(name: BedName) -> Puzzle {
  var rng = random.stream(name.number, Int(name.level))
  loop {
    if attempt(name.level, edit rng) is some(puzzle) { return puzzle }
  }
}

fn attempt(level: Level, edit rng: Rng) -> Puzzle? {
  garden = grow(level.rows, edit rng)
  if not is_varied(garden, level.rows) { return none }

  flowers = rng.sample(bed.spots(level.rows), level.flowers).map(spot => Flower.at(spot, garden))
  var clues = Clues { rows: level.rows, flowers }
  if not add_counts(edit clues, garden, level, edit rng) { return none }
  drop_spare_counts(edit clues, garden, level.reasoning())
  clues.counts.sort_by(count => (Int(count.line.direction), count.line.number, Int(count.counted)))

  puzzle = try Puzzle.checked(clues, garden, level.reasoning())
  if suits(level, puzzle) { puzzle } else { none }
}

// The founders are grown as if their own parents were both carriers.
fn grow(rows: Rows, edit rng: Rng) -> Garden {
  var garden = Chart.filled(Pair.carrier)
  for site in bed.sites(rows) {
    (left, right) = match site.parents() {
      some((a, b)) => (garden.at(a), garden.at(b))
      none => (Pair.carrier, Pair.carrier)
    }

    garden.set(site, Pair.of_copies(either_copy(left, edit rng), either_copy(right, edit rng)))
  }

  garden
}

fn either_copy(pair: Pair, edit rng: Rng) -> Allele {
  if rng.below(2) < pair.weak { :weak } else { :strong }
}

// A bed is dull if it's nearly all one color or one height, or has few carriers to find.
fn is_varied(garden: Garden, rows: Rows) -> Bool {
  Gene.all.all(gene => {
    pairs = bed.spots(rows).map(spot => garden.at(Site { spot, gene }))
    Pair.all.all(kind => pairs.count(pair => pair == kind) * 7 >= pairs.size)
      and pairs.count(pair => pair == :carrier) * 3 >= pairs.size
  })
}

// Returns false if the lines run out while a pair is still undecided.
fn add_counts(edit clues: Clues, garden: Garden, level: Level, edit rng: Rng) -> Bool {
  sites = bed.sites(level.rows)
  var unused = true_counts(garden, level, edit rng)
  var known = clues.given()
  loop {
    known = solver.solve(rules_of(clues), sites, known, :direct)
    undecided = sites.filter(site => not known.at(site).is_settled())
    if undecided.is_empty() { return true }
    at = unused.find_where(count => undecided.any(site => count.covers(site))) else return false
    clues.counts.push(unused.remove(at))
  }
}

// The counts that could be given, in a random order. Each line has either one for each gene, or
// one for both.
fn true_counts(garden: Garden, level: Level, edit rng: Rng) -> List<Count> {
  var counts = List<Count>()
  for line in bed.lines(level.rows) {
    is_mixed = level.mixes and rng.below(3) == 0
    kinds: List<Counted> = if is_mixed { [:both] } else { [:color, :height] }
    for counted in kinds {
      sites = bed.sites_at(line.spots(level.rows), counted.genes())
      counts.push(Count { line, counted, weak: weak_copies(sites, garden) })
    }
  }

  rng.shuffle(edit counts)
  counts
}

// A later count often makes an earlier one needless. One that stays is needed for this much
// reasoning, though the answer may be the only one even without it.
fn drop_spare_counts(edit clues: Clues, garden: Garden, reasoning: Reasoning) {
  for at in reverse 0..clues.counts.size {
    count = clues.counts.remove(at)
    if Puzzle.checked(clues, garden, reasoning) is none { clues.counts.insert(at, count) }
  }
}

// A bed has to call for what its level promises.
fn suits(level: Level, puzzle: Puzzle) -> Bool {
  counts = puzzle.clues.counts
  (fewest, most) = level.what_ifs
  2 <= counts.size <= level.most_counts
    and counts.any(count => count.counted == :both) == level.mixes
    and fewest <= what_ifs_needed(puzzle) <= most
}

fn what_ifs_needed(puzzle: Puzzle) -> Int {
  sites = bed.sites(puzzle.clues.rows)
  var known = puzzle.given, needed = 0
  while solver.next_deduction(puzzle.rules, sites, known) is some(deduction) {
    if deduction is :what_if(_, _, _) { needed += 1 }
    known = solver.with_findings(known, deduction.findings())
  }

  needed
}
