// The ways from one bed to another.
import icons { Icon }
import widgets/dialog
import ./bed
import ./levels { BedName, Level }
import ./progress

table blurb(level: Level) -> Str {
  :window   => "A few plants to learn on."
  :cottage  => "Follow copies up and down."
  :kitchen  => "Some tags count both genes."
  :cloister => "You'll have to ask “what if?”"
  :abbey    => "Ask it again and again."
}

pub view BedNav(name: BedName) {
  var is_choosing = false

  <nav aria-label="Beds">
    <Neighbor to={name.plus(-1)} label="Previous bed"><Icon name={icons.chevron_left}/></Neighbor>
    <button class="current" aria-haspopup="dialog" on.click={@is_choosing = true}>
      {name.title()}
      if progress.solved.has(name) {
        <Icon name={icons.circle_check}/><span class="sr-only">", solved"</span>
      }
      <Icon name={icons.chevron_down}/>
    </button>
    <Neighbor to={name.plus(1)} label="Next bed"><Icon name={icons.chevron_right}/></Neighbor>
  </nav>
  if @is_choosing {
    <dialog.Dialog class="chooser" aria-label="Choose a garden" on.close={@is_choosing = false}>
      <h2>"Choose a garden"</h2>
      <div class="packets">
        for level in Level.all { <Packet level={level} on.pick={@is_choosing = false}/> }
      </div>
      <footer><button on.click={@is_choosing = false}>"Close"</button></footer>
    </dialog.Dialog>
  }
}

view Neighbor(to: BedName?, label: Str, children: view()) {
  if to is some(name) {
    <a class="button ghost icon" href="?bed={name.slug()}" aria-label={label} data-tip={label}>
      children()
    </a>
  } else {
    <button class="ghost icon" aria-label={label} disabled>children()</button>
  }
}

// A seed packet, which leads to the first bed of its level that hasn't been solved.
view Packet(level: Level, on.pick) {
  live next = BedName { level, number: 1 }.first_unsolved(progress.solved)
  live solved = progress.solved.count(name => name.level == level)

  <a class="packet" data-level={level.name} href="?bed={@next.slug()}" on.click={on.pick()}>
    <svg viewBox="-40 -38 80 76" aria-hidden="true">
      for i, spot in bed.spots(level.rows) key i {
        x = (spot.place * 2 + spot.row - (level.rows - 1)) * 5
        y = (spot.row * 2 - (level.rows - 1)) * 9 / 2
        <circle class.white={i % 4 == 2} cx={x} cy={y} r="4.2"/>
      }
    </svg>
    <h3>{level.title()}</h3>
    <p>{blurb(level)}</p>
    <small>"{bed.spots(level.rows).size} plants · {@solved} solved"</small>
  </a>
}

// Where to go after solving a bed.
pub view Onward(name: BedName) {
  <div class="row">
    if name.plus(1)?.first_unsolved(progress.solved) is some(next) {
      <a class="button primary" href="?bed={next.slug()}">"Sow another"</a>
    }
    if Level.all.get(Int(name.level) + 1) is some(level) {
      harder = BedName { level, number: 1 }.first_unsolved(progress.solved)
      <a class="button" href="?bed={harder.slug()}">"Try a larger bed"</a>
    }
  </div>
}
