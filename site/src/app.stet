import ./bed
import ./bed_view { BedView }
import ./levels { BedName }
import ./picker { Picker }
import ./session { session }

view Page() {
  live game = session(BedName { level: :cottage, number: 1 })
  live plants = bed.spots(@game.board.rows()).size

  <div class="page">
    <header><h1>"The Pea Garden Pedigree"</h1></header>
    <main>
      <div class="lawn">
        <BedView board={@game.board} selected={@game.selected} on.select={@game.select(value)}/>
      </div>
      <aside>
        <label class="blooms">
          <span>"{@game.board.blooms()} of {@plants} in bloom"</span>
          <progress max={@plants} value={@game.board.blooms()}></progress>
        </label>
        <Picker
          board={@game.board}
          spot={@game.selected}
          on.choose={@game.choose(value.0, value.1)}
        />
      </aside>
    </main>
  </div>
}
