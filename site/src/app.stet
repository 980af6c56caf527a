import ./bed_view { BedView }
import ./cards { Blooms, CountsThrough, HintCard, Problem, Solved }
import ./levels { BedName }
import ./picker { Picker }
import ./session { session }

view Page() {
  live game = session(BedName { level: :cottage, number: 1 })

  <div class="page">
    <header><h1>"The Pea Garden Pedigree"</h1></header>
    <main>
      <div class="lawn">
        <BedView
          board={@game.board}
          selected={@game.selected}
          hinted={@game.hint?.sites() else []}
          on.select={@game.select(value)}
        />
      </div>
      <aside>
        <Blooms board={@game.board}/>
        if @game.board.is_solved() {
          <Solved board={@game.board}></Solved>
        } else {
          <Picker
            board={@game.board}
            spot={@game.selected}
            on.choose={@game.choose(value.0, value.1)}
          />
          <CountsThrough board={@game.board} spot={@game.selected}/>
          if @game.hint is some(hint) {
            <HintCard
              hint={hint}
              board={@game.board}
              on.follow={@game.follow_hint()}
              on.dismiss={@game.dismiss_hint()}
            />
          } else {
            <Problem board={@game.board}/>
            <button on.click={@game.ask_for_hint()}>"Hint"</button>
          }
        }
      </aside>
    </main>
  </div>
}
