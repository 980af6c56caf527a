// The screen for one bed: its drawing, and the controls beside it.
import icons { Icon }
import extra/zoomable { Zoom, Zoomable }
import ./bed_view { BedView }
import ./cards { Blooms, CountsThrough, HintCard, Problem, Solved, TrialCard, show_first_line }
import ./chooser { Onward }
import ./framing { framing }
import ./help { Primer }
import ./keyboard { keyboard }
import ./levels { BedName }
import ./picker { Picker }
import ./progress
import ./session { session }

// `children` goes along the top.
pub view Play(name: BedName, children: view()) {
  live game = session(name)
  var zoom = Zoom.new()
  live frame = framing(@game, @zoom, on.slide: @zoom = value)
  live keys = keyboard(@game, @frame)

  <div class="page" on.mount={@keys.listen()}>
    children()
    <main>
      <Lawn game={@game} zoom={edit @zoom}/>
      <aside>
        <Blooms board={@game.board}/>
        if @game.is_solved {
          <Solved board={@game.board}><Onward name={name}/></Solved>
        } else {
          <Picker game={@game}/>
        }
        <Tools game={@game}/>
        if not @game.is_solved { <Advice game={@game}/> }
      </aside>
    </main>
  </div>
}

view Lawn(game: session, edit zoom: Zoom) {
  // A double click on a plant would zoom in, which someone with a mouse seldom means.
  fn keep_from_frame(press: PointerEvent) {
    if not press.touch and @zoom.scale == 1.0 { press.stop_propagation() }
  }

  <div id="garden" class="lawn">
    <Zoomable label="The garden" zoom={edit @zoom} fills most={3.0}>
      <div class="ground" role="presentation" on.pointerdown={keep_from_frame(event)}>
        <BedView
          board={game.board}
          ink={game.ink}
          selected={game.selected}
          hinted={game.hint?.sites() else []}
          on.select={game.select(value)}
        />
      </div>
    </Zoomable>
  </div>
}

view Tools(game: session) {
  <div class="tools">
    <button id="hint" disabled={game.is_solved or game.is_in_pencil} on.click={game.ask_for_hint()}>
      <Icon name={icons.lightbulb}/>"Hint"
    </button>
    <button
      id="what-if"
      aria-pressed={game.is_supposing}
      disabled={not game.can_try}
      on.click={game.toggle_what_if()}
    >
      "What if?"
    </button>
    <button
      class="ghost icon"
      aria-label="Undo"
      data-tip="Undo"
      disabled={not game.can_undo}
      on.click={game.go_back()}
    >
      <Icon name={icons.undo_2}/>
    </button>
    <button
      class="ghost icon"
      aria-label="Redo"
      data-tip="Redo"
      disabled={not game.can_redo}
      on.click={game.go_forward()}
    >
      <Icon name={icons.redo_2}/>
    </button>
    <button class="ghost" disabled={not game.can_start_over} on.click={game.start_over()}>
      "Start over"
    </button>
  </div>
}

view Advice(game: session) {
  if game.trial is some(trial) {
    <TrialCard
      trial={trial}
      hint_words={game.hint_words}
      on.end={
        game.end_trial(value)
        Window.focus("what-if")
        Window.scroll_into_view("picker")
      }
    />
  } else if game.is_supposing {
    <p class="muted" role="status">"Choose the note to suppose, or press “What if?” to cancel."</p>
  }
  if game.hint is some(hint) {
    <HintCard
      hint={hint}
      board={game.board}
      on.follow={
        game.follow_hint()
        Window.focus("hint")
      }
      on.show={
        game.show_hint()
        Window.scroll_into_view("trial")
        Window.focus("rule-out")
        show_first_line()
      }
      on.dismiss={
        game.dismiss_hint()
        Window.focus("hint")
      }
    />
  } else {
    <Problem board={game.board}/>
  }
  <CountsThrough game={game}/>
  if progress.solved.is_empty() { <div class="reminder"><Primer/></div> }
}
