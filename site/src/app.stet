import ./bed_view { BedView }
import ./cards { Blooms, CountsThrough, Problem, Solved }
import ./levels { BedName }
import ./picker { Picker }
import ./session { session }

view Page() {
  live game = session(BedName { level: :cottage, number: 1 })

  <div class="page">
    <header><h1>"The Pea Garden Pedigree"</h1></header>
    <main>
      <div class="lawn">
        <BedView board={@game.board} selected={@game.selected} on.select={@game.select(value)}/>
      </div>
      <aside>
        <Blooms board={@game.board}/>
        if @game.board.is_solved() {
          <Solved board={@game.board}></Solved>
        } else {
          <Picker
            board={@game.board}
            spot={@game.selected}
            on.choose={@game.choose(value.0, value.1)}
          />
          <CountsThrough board={@game.board} spot={@game.selected}/>
          <Problem board={@game.board}/>
        }
      </aside>
    </main>
  </div>
}
