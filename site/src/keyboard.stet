// Hears each key that's pressed, and does what keys.stet says of it.
import browser
import page
import widgets/shortcuts
import ./framing { framing }
import ./keys { Action }
import ./session { session }

pub helper keyboard(game: session, frame: framing) {
  var listener = shortcuts.Listener()

  // The garden's frame would take the arrows and 0 for itself. So keys are caught on their way down
  // to whatever has the focus.
  pub fn listen() {
    document.on_keydown(event => press(event), capture: true)

    // Space presses a button as it's let go.
    document.on_keyup(event => if event.key == " " { frame.follow_key(event.key) })
  }

  fn press(event: KeyboardEvent) {
    // After the focused button has gone, Stet sends a copy of each key ahead of the key itself.
    if event.default_prevented or page.exists("dialog[open]") { return }
    frame.follow_key(event.key)
    action = @listener.press(key_of(event), keys.commands()) else return
    if not action.plays_anywhere() and page.exists(".toasts:focus-within") { return }
    event.prevent_default()
    if action.plays_anywhere() { event.stop_propagation() }
    if not event.repeat or action.repeats() { act(action) }
  }

  fn act(action: Action) {
    match action {
      :move(way) => {
        game.move(way)
        frame.follow_move()
      }
      :choose(gene, note) => game.choose(gene, note)
      :rub_out => game.rub_out()
      :hint => game.ask_for_hint()
      :close_hint => game.dismiss_hint()
      :what_if => game.toggle_what_if()
      :undo => game.go_back()
      :redo => game.go_forward()
    }
  }
}

fn key_of(event: KeyboardEvent) -> KeyEvent {
  KeyEvent {
    key: event.key,
    code: event.code,
    shift: event.shift_key,
    ctrl: event.ctrl_key,
    alt: event.alt_key,
    meta: event.meta_key,
  }
}
