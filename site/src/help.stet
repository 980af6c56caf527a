// How to play: a short primer for the side of the bed, and a dialog with the rest.
import icons { Icon }
import widgets/dialog
import widgets/shortcuts
import ./bed { Line }
import ./clues { Count, Counted }
import ./genes { Gene, Pair, possible_offspring }
import ./keys
import ./notes { Note }
import ./plant { PlantIcon }
import ./pod { PodIcon }
import ./prose { Prose }
import ./speech { pair_in_words }
import ./tag { TagIcon }

pub view Primer() {
  hiding = "A strong copy (P, T) hides a weak one (p, t)."

  <ul class="primer" aria-label="The rules in brief">
    <li>
      <PodIcon gene={:color} note={:one_of_each}/>
      <Prose text="Each pair takes one copy from each parent. {hiding}"/>
    </li>
    <li><SampleTag counted={:color} weak={3}/>"A tag counts the weak copies along its line."</li>
  </ul>
}

pub view HelpButton() {
  var is_open = false

  <button class="ghost" aria-label="How to play" on.click={@is_open = true}>
    <Icon name={icons.book_open}/><span class="wide-only">"How to play"</span>
  </button>
  if @is_open {
    <dialog.Dialog class="help" aria-label="How to play" on.close={@is_open = false}>
      <h2 tabindex="-1" autofocus>"How to play"</h2>
      <p>
        "Work out every plant's color pair and height pair. "
        "Each bed has one answer, and never needs a guess."
      </p>
      <Looks/>
      <CrossingBench/>
      <Tags/>
      <Writing/>
      <Trials/>
      <KeySheet/>
      <footer>
        <button class="primary" on.click={@is_open = false}>"Back to the garden"</button>
      </footer>
    </dialog.Dialog>
  }
}

view Looks() {
  <h3>"A strong copy hides a weak one"</h3>
  <p>"So a purple or a tall plant may be a carrier of a weak copy that doesn't show."</p>
  <div class="looks">
    for pair in Pair.all {
      <figure>
        <PlantIcon color={pair.look()} height={pair.look()}/>
        <figcaption>
          for gene in Gene.all {
            <span>
              <PodIcon gene={gene} note={Note.of_pair(pair)}/>{gene.look_name(pair.look())}
            </span>
          }
        </figcaption>
      </figure>
    }
  </div>
}

view CrossingBench() {
  var left = Pair.carrier
  var right = Pair.pure_weak

  <h3>"Each plant takes one copy from each of the two above it"</h3>
  <p>
    "That goes for each gene separately, and the order in a pair never matters. "
    "Only what's possible counts, however unlikely it is. Try some parents:"
  </p>
  <div class="bench">
    <Parent label="Left parent" pair={edit @left}/>
    <Parent label="Right parent" pair={edit @right}/>
    <div class="offspring" role="status">
      "Their offspring can be"
      for i, pair in possible_offspring(@left, @right) key pair {
        if i > 0 { <span class="sr-only">"or"</span> }
        <PodIcon gene={:color} note={Note.of_pair(pair)}/>
      }
    </div>
  </div>
}

view Parent(label: Str, edit pair: Pair) {
  <div class="parent" role="group" aria-label={label}>
    <small>{label}</small>
    for choice in Pair.all {
      note = Note.of_pair(choice)
      <button
        class="plain"
        aria-label="{label} {pair_in_words(:color, note)}"
        aria-pressed={choice == @pair}
        on.click={@pair = choice}
      >
        <PodIcon gene={:color} note={note}/>
      </button>
    }
  </div>
}

view Tags() {
  <h3>"Tags count the weak copies along a line"</h3>
  <ul class="primer">
    <li>
      <SampleTag counted={:color} weak={3}/>
      <Prose text="There are three p's on this line. Pp has one, and pp has two."/>
    </li>
    <li>
      <SampleTag counted={:both} weak={5}/>
      <Prose text="In larger beds: the p's and the t's together come to five."/>
    </li>
  </ul>
  <p>
    "Once a tag's weak copies are all found, or it needs every open copy to be weak, its count "
    "in the list for the selected plant has a “Fill the rest” button. That fills in the one line, "
    "going by your notes, right or wrong. It isn't offered during a “what if?”."
  </p>
}

view SampleTag(counted: Counted, weak: Size) {
  <TagIcon
    count={Count { line: Line { direction: :across, number: 0 }, counted, weak }}
    standing={:open}
  />
}

view Writing() {
  <h3>"Settle a plant, and it blooms"</h3>
  <p>
    "Pick a plant, and choose its pairs. If you know only one copy, note that. "
    "A plant whose name is on a pale label was seen in flower, "
    "and what it showed is already written in."
  </p>
  <p>
    "A plant blooms once both its pairs are filled in, right or wrong, "
    "and wilts if its parents couldn't have borne it. A hint will tell you if you've slipped."
  </p>
}

view Trials() {
  <h3>"Try a “what if?” in pencil"</h3>
  <p>
    "Press “What if?”, and the next note that you choose is a supposition. "
    "From then on you write in pencil, which can only add to your ink. "
    "Pencil in what would follow, and see whether a rule breaks."
  </p>
  <ul class="primer">
    <li>
      <PodIcon gene={:color} note={:one_of_each} ink={:one_strong}/>
      <Prose text="Ink is round, and pencil is square. Here the P is in ink, and the p in pencil."/>
    </li>
  </ul>
  <p>
    "“Drop it” removes the pencil, and “Keep it” inks all of it, right or wrong. "
    "“Rule it out” removes it, and inks what's left if the supposition is false."
  </p>
  <p>
    "You can rule it out once a rule is broken by copies that are forced. A copy is forced if one "
    "family or one tag leaves no other choice, given your ink, the supposition and the other "
    "forced copies that you've penciled. "
    <Prose text="No note says “PP or pp”, so Pp or Tt can't be ruled out of a wholly open pair."/>
  </p>
  <p>"There are no hints during a trial, but a “what if?” hint can open one with “Show me”."</p>
}

view KeySheet() {
  <details class="wide-only">
    <summary>"Keys"</summary>
    <p>"1 to 5 choose the color pair, and 6 to 0 the height pair."</p>
    <shortcuts.Sheet commands={keys.general_commands()}/>
  </details>
}
