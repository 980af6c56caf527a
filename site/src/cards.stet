// The tools beside the bed, and the cards that say how the player is getting on.
import icons { Icon }
import ./bed
import ./board { Board }
import ./explain
import ./help { Primer }
import ./hints { Hint }
import ./progress
import ./prose { Prose }
import ./session { session }
import ./tag { TagIcon }
import ./trial { Ending, Trial }
import ./wording

// The count of blooms, and the warning that a rule is broken.
pub view StatusLine(board: Board) {
  live plants = bed.spots(board.rows()).size
  live is_broken = not board.broken_rules().is_empty()

  <div class="status-line" class.broken={@is_broken}>
    <label class="blooms">
      <span>"{board.blooms()} of {@plants} in bloom"</span>
      <progress max={@plants} value={board.blooms()}></progress>
    </label>
    if @is_broken { <strong class="alarm">"A rule is broken"</strong> }
  </div>
}

pub view Tools(game: session) {
  <div class="tools">
    <button id="hint" disabled={game.is_solved or game.is_in_pencil} on.click={game.ask_for_hint()}>
      <Icon name={icons.lightbulb}/>"Hint"
    </button>
    <button
      id="what-if"
      aria-pressed={game.is_supposing}
      disabled={not game.can_try}
      on.click={game.toggle_what_if()}
    >
      "What if?"
    </button>
    <button
      class="ghost icon"
      aria-label="Undo"
      data-tip="Undo"
      disabled={not game.can_undo}
      on.click={game.go_back()}
    >
      <Icon name={icons.undo_2}/>
    </button>
    <button
      class="ghost icon"
      aria-label="Redo"
      data-tip="Redo"
      disabled={not game.can_redo}
      on.click={game.go_forward()}
    >
      <Icon name={icons.redo_2}/>
    </button>
    <button class="ghost" disabled={not game.can_start_over} on.click={game.start_over()}>
      "Start over"
    </button>
  </div>
}

// What goes below the tools until the bed is solved. When a card goes, the focus returns to the
// tool that opened it.
pub view Advice(game: session) {
  if game.trial is some(trial) {
    <TrialCard
      trial={trial}
      hint_words={game.hint_words}
      on.end={
        game.end_trial(value)
        Window.focus("what-if")
        Window.scroll_into_view("picker")
      }
    />
  } else if game.is_supposing {
    <p class="muted" role="status">"Choose the note to suppose, or press “What if?” to cancel."</p>
  }
  if game.hint is some(hint) {
    <HintCard
      hint={hint}
      board={game.board}
      on.follow={
        game.follow_hint()
        Window.focus("hint")
      }
      on.show={
        game.show_hint()
        Window.scroll_into_view("trial")
        Window.focus("rule-out")
        show_first_line()
      }
      on.dismiss={
        game.dismiss_hint()
        Window.focus("hint")
      }
    />
  } else {
    <Problem board={game.board}/>
  }
  <CountsThrough game={game}/>
  if progress.solved.is_empty() { <div class="reminder"><Primer/></div> }
}

// The counts that take in the selected plant. The list takes the focus from a button that has gone.
view CountsThrough(game: session) {
  live board = game.board

  <ul class="counts" aria-label="Counts through this plant" tabindex="-1">
    for tally in @board.tallies() if tally.count.line.passes(game.selected) key tally.count {
      <li>
        <TagIcon count={tally.count} standing={@board.standing(tally)}/>
        <div>
          <span>{wording.capitalized(wording.line_name(tally.count.line, @board.rows()))}</span>
          <small>{wording.found_so_far(tally, @board.notes)}</small>
        </div>
        if game.can_fill(tally) {
          <button
            aria-label="Fill the rest: {wording.holds(tally.count, @board.rows())}"
            on.click={game.fill_rest(tally)}
          >
            "Fill the rest"
          </button>
        }
      </li>
    }
  </ul>
}

view Problem(board: Board) {
  if board.broken_rules().first() is some(rule) {
    <p class="notice problem" role="alert">
      <Prose text={explain.problem(rule, board.notes, board.rows())}/>
    </p>
  }
}

// A card's paragraphs, with a mark to scroll to on their first line. The words themselves won't do
// as that mark, since they may be taller than their panel.
view Words(paragraphs: [Text], ...div) {
  <div class="words" ...>
    <span id="first-line" class="first-line"></span>
    for i, paragraph in paragraphs key i { <p><Prose text={paragraph}/></p> }
  </div>
}

// Scrolls back to the start of a card's words, after the focus has gone to a button at their end.
fn show_first_line() { Window.scroll_into_view("first-line") }

// A hint first says where to look, and gives the reasoning only when it's asked to.
view HintCard(hint: Hint, board: Board, on.follow, on.show, on.dismiss) {
  var is_explained = false
  live paragraphs: List<Text> = if @is_explained and hint is :deduction(deduction) {
    explain.argument(deduction, board.notes, board.rows())
  } else {
    [explain.nudge(hint, board.rows())]
  }

  task open_at_the_start {
    restart on @is_explained

    show_first_line()
  }

  <section class="notice hint" aria-label="Hint">
    <Words role="status" paragraphs={@paragraphs}/>
    <div class="row">
      if hint is :mistake(_) {
        <button autofocus on.click={on.follow()}>"Rub it out"</button>
      } else if @is_explained {
        <button autofocus on.click={on.follow()}>"Write it in"</button>
        if hint is :deduction(:what_if(_, _, _)) { <button on.click={on.show()}>"Show me"</button> }
      } else {
        <button autofocus on.click={@is_explained = true}>"Tell me more"</button>
      }
      <button class="ghost" on.click={on.dismiss()}>"Close"</button>
    </div>
  </section>
}

view TrialCard(trial: Trial, hint_words: [Text], on.end: Ending) {
  <section id="trial" class="notice trial" aria-label="Trial in pencil">
    <h3 aria-live="polite"><Prose text={explain.what_if(trial.supposed)}/></h3>
    if not hint_words.is_empty() { <Words paragraphs={hint_words}/> }
    <div class="row">
      <button on.click={on.end(:drop)}>"Drop it"</button>
      <button on.click={on.end(:keep)}>"Keep it"</button>
      if trial.ended(:rule_out) is not none {
        <button id="rule-out" class="primary" on.click={on.end(:rule_out)}>"Rule it out"</button>
      }
    </div>
    // A hint's words have the verdict already.
    if hint_words.is_empty() {
      <p class="verdict" role="status"><Prose text={wording.verdict(trial)}/></p>
    }
  </section>
}

pub view Solved(board: Board, children: view()) {
  <section class="notice solved" role="status">
    <h2>"The whole bed is in bloom"</h2>
    <p>
      "Every pair is right. {board.carriers()} of its {bed.spots(board.rows()).size} plants "
      "were hiding a weak copy."
    </p>
    children()
  </section>
}
