// Draws a pair as two peas in a pod, centered on (0, 0). A strong copy is dark, and a weak one
// pale.
import ./genes { Allele, Gene }
import ./notes { Note }

pub view Pod(gene: Gene, note: Note) {
  <g class="pod">
    <rect class="shell" x="-28" y="-15" width="56" height="30" rx="15"/>
    <Pea gene={gene} allele={left_copy(note)} x={-13}/>
    <Pea gene={gene} allele={right_copy(note)} x={13}/>
  </g>
}

// Strong copies fill a pod from the left, and weak ones from the right.
fn left_copy(note: Note) -> Allele? {
  if note.strong > 0 { :strong } else if note.weak == 2 { :weak } else { none }
}

fn right_copy(note: Note) -> Allele? {
  if note.weak > 0 { :weak } else if note.strong == 2 { :strong } else { none }
}

pub view Pea(gene: Gene, allele: Allele?, x: Int) {
  <g class="pea" data-gene={gene.name} data-copy={allele?.name} transform="translate({x} 0)">
    <circle r="12.5"/>
    <text y={if allele == :weak and gene == :color { 3.5 } else { 6.0 }}>
      if allele is some(known) { {gene.letter(known)} } else { "?" }
    </text>
  </g>
}

// A pod by itself, for a button or a line of text.
pub view PodIcon(gene: Gene, note: Note) {
  <svg class="pod-icon" viewBox="-28 -15 56 30" role="img" aria-label={note.spelled(gene)}>
    <Pod gene={gene} note={note}/>
  </svg>
}
