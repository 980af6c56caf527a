// Reads whole beds back from the page, and compares them with what the README says should be drawn.
// What's expected is worked out from the pods on the page, and never from the answer.
import test_tabs { BrowserTab, css, open_tab }
import ../bed { Spot }
import ../board { Board }
import ../clues { Count }
import ../levels { BedName, Level, Number }
import ../test_helpers/beds { scribbled }
import ../test_helpers/plain
import ../test_helpers/saves { put_save, save_with }
import ../test_helpers/shown { pods_in, text_of }
import ../test_helpers/sketch
import ../wording

with test_tabs

// The color pod and the height pod of each plant, such as "P?" and "tt", by its row and place.
type Pods = Map<(Int, Int), List<Text>>

// The numbers of weak copies that a pod leaves possible.
fn choices(pod: Str) -> List<Int> {
  weak = pod.bytes.count(letter => letter is 'p' | 't')
  List.filled_by(pod.bytes.count(letter => letter == '?') + 1, more => weak + more)
}

fn pod_at(pods: Pods, plant: (Int, Int), gene: Int) -> List<Int> {
  choices((pods.get(plant) else panic("there's no such plant"))[gene])
}

fn expected_growth(pods: Pods, row: Int, place: Int) -> Str {
  is_possible = row == 0 or [0, 1].all(gene => {
    (left, right) = (pod_at(pods, (row - 1, place), gene), pod_at(pods, (row - 1, place + 1), gene))
    pod_at(pods, (row, place), gene)
      .any(weak => left.any(a => right.any(b => plain.can_inherit(a, b, weak))))
  })

  is_settled = [0, 1].all(gene => pod_at(pods, (row, place), gene).size == 1)
  if not is_possible { "wilted" } else if is_settled { "blooming" } else { "growing" }
}

fn expected_standing(pods: Pods, count: Count, rows: Int) -> Str {
  var totals = Set.of([0])
  for plant in plain.walk(count.line, rows) {
    for gene in plain.genes_of(count.counted) {
      var longer = Set<Int>()
      for total in totals {
        for weak in pod_at(pods, plant, gene) { longer.add(total + weak) }
      }

      totals = longer
    }
  }

  if not totals.has(count.weak) { "broken" } else if totals.size == 1 { "met" } else { "open" }
}

fn open_with_notes(name: BedName, board: Board) -> BrowserTab {
  entries = board.written().map(entry => {
    (wording.plant_name(entry.site.spot), entry.note.spelled(entry.site.gene))
  })

  tab = open_tab("/?bed={name.slug()}")
  put_save(tab, name.slug(), save_with(entries))
  tab
}

fn selector(row: Int, place: Int) -> Text { "#plant-{row}-{place}" }

test "plants bloom or wilt, and tags are met or broken, by the notes alone" {
  set_time_limit(5m)
  var seen = Set<Text>()
  for level in Level.all {
    for number in 1..=4 {
      name = BedName { level, number }

      // It's mostly the answer, so that plants bloom and tags are met.
      board = scribbled(name, u32(number), right: 2)
      tab = open_with_notes(name, board)
      plants = plain.plants_of(level.rows)
      pods: Pods = Map.of(plants, ((row, place)) => {
        ((row, place), pods_in(tab, selector(row, place)).words().map(pod => Text(pod)))
      })

      expect pods_in(tab, ".bed") == sketch.spelled(bed.sites(level.rows), board.notes)
      for (row, place) in plants {
        growth = expected_growth(pods, row, place)
        expect tab.attribute(css(selector(row, place)), "data-growth") == growth
        expect (tab.count(css("{selector(row, place)} .flower")) == 3) == (growth == "blooming")
        seen.add(growth)
      }

      blooms = plants.count(((row, place)) => expected_growth(pods, row, place) == "blooming")
      expect text_of(tab, ".blooms") == "{blooms} of {plants.size} in bloom"
      var is_broken = plants.any(((row, place)) => expected_growth(pods, row, place) == "wilted")
      for count in board.puzzle.clues.counts {
        standing = expected_standing(pods, count, level.rows)
        expect standing_of(tab, count, level.rows) == standing
        seen.add(standing)
        if standing == "broken" { is_broken = true }
      }

      expect text_of(tab, ".alarm") == if is_broken { "A rule is broken" } else { "" }
      seen.add(if is_broken { "warned" } else { "unwarned" })
      tab.close()
    }
  }

  expect seen
    == Set.of(["growing", "blooming", "wilted", "open", "met", "broken", "warned", "unwarned"])
}

fn standing_of(tab: BrowserTab, count: Count, rows: bed.Rows) -> Text? {
  genes = count.counted.genes().map(gene => ":has([data-gene={gene.name}])").join("")
  tag = ".line[aria-label*='{wording.holds(count, rows)}.'] .tag{genes}"
  tab.attribute(css(tag), "data-standing")
}
