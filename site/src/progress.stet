// Which beds this browser has solved, and which it had open last.
import json { Json }
import storage
import ./levels { BedName }

data Progress {
  latest: BedName = BedName { level: :cottage, number: 1 },
  solved: List<BedName> = [],
}

Progress is Json

live saved = storage.slot("progress", Progress {})

pub live latest = @saved.value.latest
pub live solved = @saved.value.solved

pub fn record_visit(name: BedName) {
  if name != @latest { @saved.change(progress => progress.latest = name) }
}

// A bed stays solved even if it's started over.
pub fn record_solved(name: BedName) {
  @saved.change(progress => if not progress.solved.has(name) { progress.solved.push(name) })
}
