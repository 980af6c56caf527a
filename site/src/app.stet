import ./bed_view { BedView }
import ./board { Board }
import ./levels { BedName }
import ./setter

view Page() {
  live board = Board(setter.set(BedName { level: :cottage, number: 1 }))

  <div class="page">
    <header><h1>"The Pea Garden Pedigree"</h1></header>
    <main><div class="lawn"><BedView board={@board}/></div></main>
  </div>
}
