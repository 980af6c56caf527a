// Puts the solver's reasons into words.
import ./bed { Rows, Site }
import ./genes { Allele }
import ./hints { Hint }
import ./notes { Note, Notes }
import ./rules { Cross, Finding, Rule, Tally }
import ./solver { Deduction, Step, with_findings }
import ./wording { holds, line_name, plant_name }

// Says where to look, without giving anything away.
pub fn nudge(hint: Hint, rows: Rows) -> Text {
  match hint {
    :mistake(site) => "The {site.gene.name} pair of {name(site)} isn't right."
    :deduction(:direct(step)) => match step.rule {
      :cross(cross) =>
        "Compare the {cross.offspring.gene.name} of {name(cross.offspring)} with its parents'."
      :tally(tally) => "Count along {line_name(tally.count.line, rows)}."
    }
    :deduction(:what_if(supposed, _, _)) => "No one clue is enough now. {what_if(supposed)}"
  }
}

// Such as "What if B2 were Pp?", or "What if B2 had a p?" if its other copy is open.
pub fn what_if(supposed: Finding) -> Text {
  (site, note) = (supposed.site, supposed.note)
  if note.is_settled() {
    return "What if {name(site)} were {note.spelled(site.gene)}?"
  }

  "What if {name(site)} had a {known_copy(site, note)}?"
}

// The whole argument, in short paragraphs.
pub fn argument(deduction: Deduction, notes: Notes, rows: Rows) -> List<Text> {
  match deduction {
    :direct(step) => [reason(step, notes, rows), "So {statuses(step.findings)}."]
    :what_if(supposed, refutation, conclusion) => {
      var imagined = with_findings(notes, [supposed])
      var paragraphs: List<Text> = ["Suppose {statuses([supposed])}."]
      for step in refutation.steps {
        paragraphs.push("{reason(step, imagined, rows)} Then {statuses(step.findings)}.")
        imagined = with_findings(imagined, step.findings)
      }

      paragraphs.push(problem(refutation.broken, imagined, rows))
      paragraphs.push("That can't be, so {statuses([conclusion])}.")
      paragraphs
    }
  }
}

fn reason(step: Step, notes: Notes, rows: Rows) -> Text {
  match step.rule {
    :cross(cross) if step.findings[0].site == cross.offspring => reason_down(cross, notes)
    :cross(cross) => reason_up(cross, notes)
    :tally(tally) => "{holds(tally.count, rows)}, {reason_along(tally, notes)}."
  }
}

fn reason_down(cross: Cross, notes: Notes) -> Text {
  gifts = [cross.left, cross.right].filter_map(parent => {
    only = try only_allele(notes.at(parent))
    "{status(parent, notes.at(parent))} and must hand down a {parent.gene.letter(only)}"
  })

  "{gifts.join(", while ")}."
}

fn reason_up(cross: Cross, notes: Notes) -> Text {
  (gene, offspring) = (cross.offspring.gene, notes.at(cross.offspring))
  if only_allele(offspring) is some(only) {
    return "{status(cross.offspring, offspring)}, and took a {gene.letter(only)} from each parent."
  }

  parent = if only_allele(notes.at(cross.left)) is none { cross.right } else { cross.left }
  traced = gene.letter(if notes.at(parent) == :both_strong { :weak } else { :strong })
  source = "{name(parent)}, which is {notes.at(parent).spelled(gene)}"
  "{name(cross.offspring)} has a {traced} that can't have come from {source}."
}

fn reason_along(tally: Tally, notes: Notes) -> Str {
  match (tally.spare_weak(notes), tally.spare_strong(notes)) {
    (0, _) => "which leaves none for its open copies"
    (_, 0) => "which takes every one of its open copies"
    (1, 1) => "which takes one of its two open copies"
    (1, _) => "which leaves just one more, so no open pair can take two"
    else => "which takes all but one of its open copies"
  }
}

// The one kind of copy that a pair has, if both are known to be alike.
table only_allele(note: Note) -> Allele? {
  :both_strong => :strong
  :both_weak   => :weak
  else         => none
}

// Says what's wrong with notes that break this rule.
pub fn problem(rule: Rule, notes: Notes, rows: Rows) -> Text {
  match rule {
    :cross(cross) => cross_problem(cross, notes)
    :tally(tally) => "{holds(tally.count, rows)}, but {tally_problem(tally, notes)}."
  }
}

fn cross_problem(cross: Cross, notes: Notes) -> Text {
  (left, right, offspring) =
    (notes.at(cross.left), notes.at(cross.right), notes.at(cross.offspring))
  if left == right {
    gene = cross.offspring.gene
    missing = gene.letter(if left == :both_strong { :weak } else { :strong })
    parents = "its parents {name(cross.left)} and {name(cross.right)}"
    return "{name(cross.offspring)} has a {missing}, but {parents} are both {left.spelled(gene)}."
  }

  opposite: Note = if offspring == :both_weak { :both_strong } else { :both_weak }
  parent = if left == opposite { cross.left } else { cross.right }
  "{status(cross.offspring, offspring)}, but its parent {status(parent, opposite)}."
}

fn tally_problem(tally: Tally, notes: Notes) -> Text {
  if tally.spare_weak(notes) < 0 {
    "its plants have {tally.written_weak(notes)}"
  } else {
    room = tally.count.weak + tally.spare_strong(notes)
    if room == 0 { "its plants have room for none" } else { "its plants have room for only {room}" }
  }
}

fn statuses(findings: [Finding]) -> Text {
  parts = findings.map(finding => status(finding.site, finding.note))
  last = parts.size - 1
  if last == 0 { parts[0] } else { "{parts[..last].join(", ")} and {parts[last]}" }
}

// Such as "B2 is Pp", or "B2 has a p" if its other copy is open.
fn status(site: Site, note: Note) -> Text {
  if note.is_settled() { return "{name(site)} is {note.spelled(site.gene)}" }
  "{name(site)} has a {known_copy(site, note)}"
}

fn known_copy(site: Site, note: Note) -> Str {
  site.gene.letter(if note.strong > 0 { :strong } else { :weak })
}

fn name(site: Site) -> Text { plant_name(site.spot) }
