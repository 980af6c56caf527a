// What the player is told about a bed, and what it means for a garden to fit that.
import ./bed { Chart, Line, Rows, Site, Spot }
import ./genes { Allele, Gene, can_bear }
import ./notes { Garden, Note, Notes, agrees }

// A plant that's in flower, and which copy of each gene shows in it.
pub data Flower { spot: Spot, color: Allele, height: Allele }

pub fn Flower.at(spot: Spot, garden: Garden) -> Flower {
  color = garden.at(Site { spot, gene: :color }).look()
  height = garden.at(Site { spot, gene: :height }).look()
  Flower { spot, color, height }
}

pub fn Flower.look(self, gene: Gene) -> Allele {
  match gene {
    :color => @color
    :height => @height
  }
}

// Whose weak copies a count adds up.
pub type Counted = color | height | both

pub table Counted.includes(self, gene: Gene) -> Bool {
  :color or :both  | :color  => true
  :height or :both | :height => true
  _                | _       => false
}

pub fn Counted.genes(self) -> List<Gene> { Gene.all.filter(gene => @includes(gene)) }

// The number of weak copies along a line.
pub data Count { line: Line, counted: Counted, weak: Size }

pub fn Count.sites(self, rows: Rows) -> List<Site> {
  claim every site: Site {
    result.has(site) == (site.spot.is_in(rows) and @covers(site))
  }

  // No pair is counted twice.
  claim result.all_distinct(site => site)

  bed.sites_at(@line.spots(rows), @counted.genes())
}

pub fn Count.covers(self, site: Site) -> Bool {
  @line.passes(site.spot) and @counted.includes(site.gene)
}

pub data Clues { rows: Rows, flowers: List<Flower> = [], counts: List<Count> = [] }

// The rules of the puzzle, all in one place. The solver's claims are stated in terms of this.
pub spec fn fits(clues: Clues, garden: Garden) -> Bool {
  is_pedigree(clues.rows, garden)
    and shows(clues.flowers, garden)
    and every count in clues.counts { weak_copies(count.sites(clues.rows), garden) == count.weak }
}

// Every plant below the founders could be the offspring of the two above it.
pub spec fn is_pedigree(rows: Rows, garden: Garden) -> Bool {
  every site: Site {
    if site.spot.is_in(rows) and site.parents() is some((left, right)) {
      can_bear(garden.at(left), garden.at(right), garden.at(site))
    }
  }
}

pub spec fn shows(flowers: [Flower], garden: Garden) -> Bool {
  every flower in flowers {
    every site: Site {
      if site.spot == flower.spot { garden.at(site).look() == flower.look(site.gene) }
    }
  }
}

pub fn weak_copies(sites: [Site], garden: Garden) -> Int { sites.sum(site => garden.at(site).weak) }

// What the flowers give away before any deduction.
pub fn Clues.given(self) -> Notes {
  claim every garden: Garden {
    if shows(@flowers, garden) { agrees(result, garden) }
  }

  // Nothing that they show is left out, unless they contradict each other.
  claim every garden: Garden {
    if shows(@flowers, garden) { are_noted(@flowers, result) }
  }

  claim is_blank_elsewhere(@flowers, result)

  var given = Chart.filled(Note.blank)
  for flower in @flowers {
    given.set(Site { spot: flower.spot, gene: :color }, Note.of_look(flower.color))
    given.set(Site { spot: flower.spot, gene: :height }, Note.of_look(flower.height))
  }

  given
}

pub spec fn are_noted(flowers: [Flower], notes: Notes) -> Bool {
  every flower in flowers {
    every site: Site {
      if site.spot == flower.spot { notes.at(site) == Note.of_look(flower.look(site.gene)) }
    }
  }
}

// Nothing is noted of a plant that wasn't seen in flower.
pub spec fn is_blank_elsewhere(flowers: [Flower], notes: Notes) -> Bool {
  every site: Site {
    notes.at(site) == :blank or any flower in flowers { flower.spot == site.spot }
  }
}

pub fn Clues.flower_at(self, spot: Spot) -> Flower? {
  @flowers.first_where(flower => flower.spot == spot)
}

pub fn Clues.counted_lines(self) -> List<Line> {
  claim every line: Line {
    result.has(line) == (line.is_in(@rows) and any count in @counts { count.line == line })
  }

  bed.lines(@rows).filter(line => @counts.any(count => count.line == line))
}

pub fn Clues.are_true_of(self, garden: Garden) -> Bool {
  claim result == fits(self, garden)

  bed.sites(@rows).all(site => is_inherited(garden, site))
    and @flowers.all(flower => flower == Flower.at(flower.spot, garden))
    and @counts.all(count => weak_copies(count.sites(@rows), garden) == count.weak)
}

fn is_inherited(garden: Garden, site: Site) -> Bool {
  (left, right) = site.parents() else return true
  can_bear(garden.at(left), garden.at(right), garden.at(site))
}
