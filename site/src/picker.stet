// The card for the selected plant, where its pairs are chosen.
import ./bed { Site }
import ./genes { Allele, Gene }
import ./keys { choice_keys, choices }
import ./pod { PodIcon }
import ./prose { Prose }
import ./session { session }
import ./speech { pair_in_words }
import ./wording

pub view Picker(game: session) {
  live spot = game.selected
  live pen = if game.is_in_pencil { ", in pencil" } else { "" }

  <section
    id="picker"
    class="picker"
    class.in-trial={game.trial is not none}
    aria-label="The selected plant"
  >
    <h2>
      "Plant {wording.plant_name(@spot)} " <small>{wording.sighting(game.board, @spot)}</small>
    </h2>
    for gene in Gene.all {
      <div class="gene" role="group" aria-label="{wording.capitalized(gene.name)}{@pen}">
        <h3>
          {wording.capitalized(gene.name)}
          <small>" " <Prose text="{looks(gene, :strong)} hides {looks(gene, :weak)}"/></small>
        </h3>
        for i, note in choices key i {
          site = Site { spot: @spot, gene }
          inked = game.ink.notes.at(site)
          is_pencil = game.is_in_pencil and note.includes(inked)
          <button
            class="plain choice"
            class.half={not note.is_settled()}
            aria-label={pair_in_words(gene, note)}
            aria-pressed={game.board.notes.at(site) == note}
            disabled={not game.can_choose(site, note)}
            on.click={game.choose(gene, note)}
          >
            <PodIcon gene={gene} note={note} ink={if is_pencil { inked } else { note }}/>
            <kbd aria-hidden="true">{choice_keys(gene)[i]}</kbd>
          </button>
        }
      </div>
    }
  </section>
}

fn looks(gene: Gene, allele: Allele) -> Text { "{gene.letter(allele)} {gene.look_name(allele)}" }
