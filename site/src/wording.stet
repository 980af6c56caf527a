// How the page words plants, lines, counts and a trial's verdict. Reasons are in explain.stet.
import ./bed { Line, Site, Spot }
import ./board { Board }
import ./clues { Count, Counted }
import ./genes { Gene }
import ./notes { Note, Notes }
import ./rules { Tally }
import ./speech { pair_in_words }
import ./trial { Trial }

// Rows have letters and places have numbers, so the first founder is A1.
pub fn plant_name(spot: Spot) -> Text { "{row_letter(spot.row)}{spot.place + 1}" }

fn row_letter(row: bed.Position) -> Char { Char(u8('A' + row)) }

pub fn line_name(line: Line, rows: bed.Rows) -> Text {
  if line.direction == :across { return "row {row_letter(line.number)}" }
  spots = line.spots(rows)
  "the line from {plant_name(spots[0])} to {plant_name(spots[spots.size - 1])}"
}

fn weak_copies(number: Int, counted: Counted) -> Text {
  match counted {
    :color | :height => number.with_noun("weak {counted.name} copy", "weak {counted.name} copies")
    :both => "{number.with_noun("weak copy", "weak copies")} of the two genes together"
  }
}

// Such as "Row A holds 3 weak color copies".
pub fn holds(count: Count, rows: bed.Rows) -> Text {
  capitalized("{line_name(count.line, rows)} holds {weak_copies(count.weak, count.counted)}")
}

// How far a count has got, such as "1 of 3 found".
pub fn found_so_far(tally: Tally, notes: Notes) -> Text {
  "{tally.written_weak(notes)} of {tally.count.weak} found"
}

// What the player was shown of a plant.
pub fn sighting(board: Board, spot: Spot) -> Text {
  flower = board.puzzle.clues.flower_at(spot) else return "not seen in flower"
  "seen {Gene.height.look_name(flower.height)} and {Gene.color.look_name(flower.color)}"
}

// All that the drawing says about a plant, for someone who can't see it.
pub fn plant_label(board: Board, ink: Board, spot: Spot) -> Text {
  pairs = Gene.all.map(gene => {
    (note, inked) = (board.notes.at(Site { spot, gene }), ink.notes.at(Site { spot, gene }))
    pair = "{gene.name} {pair_in_words(gene, note)}"
    if note == inked {
      pair
    } else {
      "{pair} (in pencil, over {pair_in_words(gene, inked)} in ink)"
    }
  })

  "{plant_name(spot)}, {sighting(board, spot)}, {pairs.join(", ")}, {board.growth(spot).name}"
}

// Says whether a trial's supposition can be ruled out, and if not, why not.
pub fn verdict(trial: Trial) -> Text {
  so_far = match trial.verdict() {
    :unbroken => "No rule is broken so far."
    :unforced(site) =>
      "A rule is broken, but the pencil on {plant_name(site.spot)}'s {site.gene.name} isn't forced."
    :refuted => "That breaks a rule, with no guessing."
  }

  if trial.opposite() is not none { return so_far }
  gene = trial.supposed.site.gene
  others = "{Note.both_strong.spelled(gene)} or {Note.both_weak.spelled(gene)}"
  "{so_far} No note says “{others}”, so {trial.supposed.note.spelled(gene)} can't be ruled out."
}

pub fn capitalized(text: Str) -> Text {
  text.first_bytes(1).upper_ascii() + text[min(1, text.size)..]
}
