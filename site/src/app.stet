import widgets/tooltips
import ./levels { BedName }
import ./play { Play }

view Page() {
  <Play name={BedName { level: :cottage, number: 1 }}>
    <header><h1>"The Pea Garden Pedigree"</h1></header>
    <tooltips.Tooltips/>
  </Play>
}
