// Puts the solver's reasons into words.
import ./bed { Rows, Site }
import ./genes { Allele }
import ./notes { Note, Notes }
import ./rules { Cross, Rule, Tally }
import ./wording { capitalized, line_name, plant_name, weak_copies }

// Says what's wrong with notes that break this rule.
pub fn problem(rule: Rule, notes: Notes, rows: Rows) -> Text {
  match rule {
    :cross(cross) => cross_problem(cross, notes)
    :tally(tally) => "{holds(tally, rows)}, but {tally_problem(tally, notes)}."
  }
}

fn cross_problem(cross: Cross, notes: Notes) -> Text {
  (left, right, offspring) =
    (notes.at(cross.left), notes.at(cross.right), notes.at(cross.offspring))
  if left == right {
    missing: Allele = if left == :both_strong { :weak } else { :strong }
    parents = "its parents {name(cross.left)} and {name(cross.right)}"
    return "{name(cross.offspring)} has a {cross.offspring.gene.letter(missing)}, but {parents} are both {left.spelled(cross.left.gene)}."
  }

  opposite: Note = if offspring == :both_weak { :both_strong } else { :both_weak }
  parent = if left == opposite { cross.left } else { cross.right }
  "{status(cross.offspring, offspring)}, but its parent {status(parent, opposite)}."
}

fn tally_problem(tally: Tally, notes: Notes) -> Text {
  if tally.spare_weak(notes) < 0 {
    "its plants have {tally.written_weak(notes)}"
  } else {
    room = tally.count.weak + tally.spare_strong(notes)
    if room == 0 { "its plants have room for none" } else { "its plants have room for only {room}" }
  }
}

// How far a count has got, such as "1 of 3 found".
pub fn progress(tally: Tally, notes: Notes) -> Text {
  "{tally.written_weak(notes)} of {tally.count.weak} found"
}

fn holds(tally: Tally, rows: Rows) -> Text {
  count = tally.count
  capitalized("{line_name(count.line, rows)} holds {weak_copies(count.weak, count.counted)}")
}

// Such as "B2 is Pp", or "B2 has a p" if its other copy is open.
fn status(site: Site, note: Note) -> Text {
  if note.is_settled() { return "{name(site)} is {note.spelled(site.gene)}" }
  "{name(site)} has a {site.gene.letter(if note.strong > 0 { :strong } else { :weak })}"
}

fn name(site: Site) -> Text { plant_name(site.spot) }
