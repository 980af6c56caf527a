// The screen for one bed: its drawing, and the controls beside it.
import extra/zoomable { Zoom, Zoomable }
import ./bed_view { BedView }
import ./cards { Advice, Solved, StatusLine, Tools }
import ./chooser { Onward }
import ./framing { framing }
import ./keyboard { keyboard }
import ./levels { BedName }
import ./picker { Picker }
import ./session { session }

// `children` goes along the top.
pub view Play(name: BedName, children: view()) {
  live game = session(name)
  var zoom = Zoom.new()
  live frame = framing(@game, @zoom, on.slide: @zoom = value)
  live keys = keyboard(@game, @frame)

  <div class="page" on.mount={@keys.listen()}>
    children()
    <main>
      <Lawn game={@game} zoom={edit @zoom}/>
      <aside>
        <StatusLine board={@game.board}/>
        if @game.is_solved {
          <Solved board={@game.board}><Onward name={name}/></Solved>
        } else {
          <Picker game={@game}/>
        }
        <Tools game={@game}/>
        if not @game.is_solved { <Advice game={@game}/> }
      </aside>
    </main>
  </div>
}

view Lawn(game: session, edit zoom: Zoom) {
  // A double click on a plant would zoom in, which someone with a mouse seldom means.
  fn keep_from_frame(press: PointerEvent) {
    if not press.touch and @zoom.scale == 1.0 { press.stop_propagation() }
  }

  <div id="garden" class="lawn">
    <Zoomable label="The garden" zoom={edit @zoom} fills most={3.0}>
      <div class="ground" role="presentation" on.pointerdown={keep_from_frame(event)}>
        <BedView
          board={game.board}
          ink={game.ink}
          selected={game.selected}
          hinted={game.hint?.sites() else []}
          on.select={game.select(value)}
        />
      </div>
    </Zoomable>
  </div>
}
