// Draws a pair as two peas in a pod, centered on (0, 0). A strong copy is dark, and a weak one
// pale. Ink is round, and pencil is square, on a slip of paper.
import ./genes { Allele, Gene }
import ./notes { Note }
import ./speech { pair_in_words }

// Whatever `note` adds to `ink` is in pencil.
pub view Pod(gene: Gene, note: Note, ink: Note) {
  live left = left_copy(note)
  live right = right_copy(note)
  live rounding = if note == ink { 15 } else { 0 }

  <g class="pod" class.penciled={note != ink}>
    <rect class="shell" x="-28" y="-15" width="56" height="30" rx={@rounding}/>
    <Pea gene={gene} allele={@left} x={-13} is_pencil={@left != left_copy(ink)}/>
    <Pea gene={gene} allele={@right} x={13} is_pencil={@right != right_copy(ink)}/>
  </g>
}

// Strong copies fill a pod from the left, and weak ones from the right.
fn left_copy(note: Note) -> Allele? {
  if note.strong > 0 { :strong } else if note.weak == 2 { :weak } else { none }
}

fn right_copy(note: Note) -> Allele? {
  if note.weak > 0 { :weak } else if note.strong == 2 { :strong } else { none }
}

// A screen reader gets the label of whatever the pea is part of, and not its bare letter.
pub view Pea(gene: Gene, allele: Allele?, x: Int, is_pencil: Bool = false) {
  <g
    class="pea"
    aria-hidden="true"
    class.pencil={is_pencil}
    data-gene={gene.name}
    data-copy={allele?.name}
    transform="translate({x} 0)"
  >
    if is_pencil { <rect x="-11" y="-11.5" width="22" height="23"/> } else { <circle r="12.5"/> }
    <text y={if allele == :weak and gene == :color { 3.5 } else { 6.0 }}>
      if allele is some(known) { {gene.letter(known)} } else { "?" }
    </text>
  </g>
}

// A pod by itself, for a button or a line of text. With no `ink`, it's all in ink.
pub view PodIcon(gene: Gene, note: Note, ink: Note? = none) {
  <svg class="pod-icon" viewBox="-28 -15 56 30" role="img" aria-label={pair_in_words(gene, note)}>
    <Pod gene={gene} note={note} ink={ink else note}/>
  </svg>
}
