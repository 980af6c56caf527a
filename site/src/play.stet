// The screen for one bed: its drawing, and the controls beside it.
import browser
import icons { Icon }
import page
import extra/zoomable { Zoom, Zoomable }
import widgets/shortcuts
import ./bed { Way }
import ./bed_view { BedView }
import ./cards { Blooms, CountsThrough, HintCard, Problem, Solved, TrialCard, show_first_line }
import ./chooser { Onward }
import ./framing { framing }
import ./help { Primer }
import ./keys { Action }
import ./levels { BedName }
import ./picker { Picker }
import ./progress
import ./session { session }

// `children` goes along the top. It's drawn here so that the keys work wherever the focus is.
pub view Play(name: BedName, children: view()) {
  live game = session(name)
  var listener = shortcuts.Listener()
  var zoom = Zoom.new()
  live frame = framing(@game, @zoom, on.slide: @zoom = value)

  fn move(way: Way) {
    @game.move(way)
    @frame.follow_move()
  }

  fn act(action: Action, is_repeat: Bool) {
    if is_repeat and not action.repeats() { return }
    match action {
      :move(way) => move(way)
      :choose(gene, note) => @game.choose(gene, note)
      :rub_out => @game.rub_out()
      :hint => @game.ask_for_hint()
      :close_hint => @game.dismiss_hint()
      :what_if => @game.toggle_what_if()
      :undo => @game.go_back()
      :redo => @game.go_forward()
    }
  }

  fn press(key: KeyEvent) {
    if @listener.press(key, keys.commands()) is some(action) { act(action, key.repeat) }
  }

  // The garden's frame would take the arrows and 0 for itself, and a toast is outside this view. So
  // the arrows and digits are caught on their way down to whatever has the focus.
  fn catch_key(event: KeyboardEvent) {
    // When nothing has the focus, Stet sends the page a copy of the key, which may have come first.
    if event.default_prevented or page.exists("dialog[open]") { return }
    @frame.follow_key(event.key)
    action = @listener.press(key_of(event), keys.commands()) else return
    if action is not :move(_) | :choose(_, _) { return }
    event.prevent_default()
    event.stop_propagation()
    act(action, event.repeat)
  }

  fn listen() {
    document.on_keydown(event => catch_key(event), capture: true)

    // Space presses a button as it's let go.
    document.on_keyup(event => if event.key == " " { @frame.follow_key(event.key) })
  }

  <div class="page" on.mount={listen()} on.keydown={press(event)}>
    children()
    <main>
      <Lawn game={@game} zoom={edit @zoom}/>
      <aside>
        <Blooms board={@game.board}/>
        if @game.is_solved {
          <Solved board={@game.board}><Onward name={name}/></Solved>
        } else {
          <Picker game={@game}/>
        }
        <Tools game={@game}/>
        if not @game.is_solved { <Advice game={@game}/> }
      </aside>
    </main>
  </div>
}

fn key_of(event: KeyboardEvent) -> KeyEvent {
  KeyEvent {
    key: event.key,
    code: event.code,
    shift: event.shift_key,
    ctrl: event.ctrl_key,
    alt: event.alt_key,
    meta: event.meta_key,
  }
}

view Lawn(game: session, edit zoom: Zoom) {
  // A double click on a plant would zoom in, which someone with a mouse seldom means.
  fn keep_from_frame(press: PointerEvent) {
    if not press.touch and @zoom.scale == 1.0 { press.stop_propagation() }
  }

  <div id="garden" class="lawn">
    <Zoomable label="The garden" zoom={edit @zoom} fills most={3.0}>
      <div class="ground" role="presentation" on.pointerdown={keep_from_frame(event)}>
        <BedView
          board={game.board}
          ink={game.ink}
          selected={game.selected}
          hinted={game.hint?.sites() else []}
          on.select={game.select(value)}
        />
      </div>
    </Zoomable>
  </div>
}

view Tools(game: session) {
  <div class="tools">
    <button id="hint" disabled={game.is_solved or game.is_in_pencil} on.click={game.ask_for_hint()}>
      <Icon name={icons.lightbulb}/>"Hint"
    </button>
    <button
      id="what-if"
      aria-pressed={game.is_supposing}
      disabled={not game.can_try}
      on.click={game.toggle_what_if()}
    >
      "What if?"
    </button>
    <button
      class="ghost icon"
      aria-label="Undo"
      data-tip="Undo"
      disabled={not game.can_undo}
      on.click={game.go_back()}
    >
      <Icon name={icons.undo_2}/>
    </button>
    <button
      class="ghost icon"
      aria-label="Redo"
      data-tip="Redo"
      disabled={not game.can_redo}
      on.click={game.go_forward()}
    >
      <Icon name={icons.redo_2}/>
    </button>
    <button class="ghost" disabled={not game.can_start_over} on.click={game.start_over()}>
      "Start over"
    </button>
  </div>
}

view Advice(game: session) {
  if game.trial is some(trial) {
    <TrialCard
      trial={trial}
      hint_words={game.hint_words}
      on.end={
        game.end_trial(value)
        Window.focus("what-if")
        Window.scroll_into_view("picker")
      }
    />
  } else if game.is_supposing {
    <p class="muted" role="status">"Choose the note to suppose, or press “What if?” to cancel."</p>
  }
  if game.hint is some(hint) {
    <HintCard
      hint={hint}
      board={game.board}
      on.follow={
        game.follow_hint()
        Window.focus("hint")
      }
      on.show={
        game.show_hint()
        Window.scroll_into_view("trial")
        Window.focus("rule-out")
        show_first_line()
      }
      on.dismiss={
        game.dismiss_hint()
        Window.focus("hint")
      }
    />
  } else {
    <Problem board={game.board}/>
  }
  <CountsThrough game={game}/>
  if progress.solved.is_empty() { <div class="reminder"><Primer/></div> }
}
