// The card for the selected plant, where its pairs are chosen.
import ./bed { Site, Spot }
import ./board { Board }
import ./genes { Gene }
import ./keys { choice_keys, choices }
import ./notes { Note }
import ./pod { PodIcon }
import ./wording

pub view Picker(board: Board, spot: Spot, on.choose: (Gene, Note)) {
  <section class="picker" aria-label="The selected plant">
    <h2>"Plant {wording.plant_name(spot)} " <small>{wording.sighting(board, spot)}</small></h2>
    for gene in Gene.all {
      <div class="gene" role="group" aria-label={wording.capitalized(gene.name)}>
        <h3>
          {wording.capitalized(gene.name)}
          <small>
            " {gene.letter(:strong)} {gene.look_name(:strong)}"
            " hides {gene.letter(:weak)} {gene.look_name(:weak)}"
          </small>
        </h3>
        for i, note in choices key i {
          site = Site { spot, gene }
          <button
            class="plain choice"
            class.half={not note.is_settled()}
            aria-label={note.spelled(gene)}
            aria-pressed={board.notes.at(site) == note}
            disabled={not board.can_write(site, note)}
            on.click={on.choose((gene, note))}
          >
            <PodIcon gene={gene} note={note}/>
            <kbd aria-hidden="true">{choice_keys(gene)[i]}</kbd>
          </button>
        }
      </div>
    }
  </section>
}
