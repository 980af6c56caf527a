// The page. Its address names the bed, as in ?bed=kitchen-12, so that a link shares a puzzle.
import router
import site
import widgets/toasts
import widgets/tooltips
import ./chooser { BedNav }
import ./help { HelpButton }
import ./hints { hint_for }
import ./levels { BedName }
import ./play { Play }
import ./progress
import ./puzzle { Puzzle }
import ./rules { Rule }
import ./setter
import ./solver

const config = site.Config { base: "./" }

// Only a hint looks at the answer. Nor does anything else run the solver, apart from the setter,
// which hands the answer over locked in a Puzzle. package.stet says who may ask for a hint.
claim never uses Puzzle.peek except [hint_for]
claim never uses solver.solve except [setter.set]
claim never uses solver.next_deduction except [setter.set, hint_for]
claim never uses Rule.findings except [setter.set, hint_for]

live asked_for = router.query("bed")
live name = BedName.from_slug(@asked_for else "") else progress.latest

task keep_the_address {
  restart on @asked_for

  progress.record_visit(@name)
  if @asked_for is some(slug) and BedName.from_slug(slug) is none {
    toasts.show("That link doesn't name a bed, so here is {@name.title()}.")
  }

  if @asked_for != @name.slug() { router.replace("?bed={@name.slug()}") }
}

view Page() {
  <title>"{@name.title()} · The Pea Garden Pedigree"</title>
  <Play name={@name} key={@name}>
    <header>
      <hgroup>
        <h1>"The Pea Garden Pedigree"</h1>
        <p class.familiar={not progress.solved.is_empty()}>
          "Each plant is the offspring of the two above it. Fill in every hidden pair."
        </p>
      </hgroup>
      <BedNav name={@name}/>
      <HelpButton/>
    </header>
  </Play>
  <toasts.ToastList/>
  <tooltips.Tooltips/>
}
