// Links and saved notes name a bed only by its level and number, so its puzzle must never change.
// If a test here fails, mend the setter, and leave what's expected as it is.
import codec
import sha256
import test_tabs { css, open_tab }
import ./bed { Spot }
import ./board { Board }
import ./clues { Flower }
import ./genes { Gene }
import ./levels { BedName, Level, Number }
import ./notes { Note }
import ./puzzle { Puzzle }
import ./setter
import ./test_helpers/shown { plant }
import ./wording

fn name_of(spot: Spot) -> Text { "{"ABCDEFG"[spot.row..spot.row + 1]}{spot.place + 1}" }

fn look_of(flower: Flower) -> Text {
  Gene.all.map(gene => gene.letter(flower.look(gene))).join("")
}

// All of a puzzle: the copies that show in its flowers, each count with its plants, and each row of
// its answer. The order in which the setter happened to pick the flowers is left out.
fn described(puzzle: Puzzle) -> List<Text> {
  clues = puzzle.clues
  flowers = clues.flowers.map(flower => "{name_of(flower.spot)}:{look_of(flower)}").sorted()
  counts = clues.counts.map(count => {
    "{count.weak} {count.counted.name} on {count.line.spots(clues.rows).map(name_of).join(" ")}"
  })

  answer = List.filled_by(clues.rows, row => {
    sites = bed.sites(clues.rows).filter(site => site.spot.row == row)
    sites.map(site => Note.of_pair(puzzle.peek().at(site)).spelled(site.gene)).join(" ")
  })

  [flowers.join(" ")] + counts + answer
}

// Stands for all that's in the beds of a level that have these numbers.
pub fn fingerprint(level: Level, numbers: [Number]) -> Text {
  text = numbers.flat_map(number => described(setter.set(BedName { level, number }))).join("\n")
  codec.hex(sha256.sha256(text)[..8])
}

fn seventh(level: Level) -> List<Text> { described(setter.set(BedName { level, number: 7 })) }

test "window-7 has the flowers, the counts and the answer that it always had" {
  expect seventh(:window) == [
    "A1:PT A2:PT B1:Pt B2:pT C1:Pt",
    "4 color on A1 A2 A3",
    "2 height on A1 A2 A3",
    "1 color on A2 B1",
    "Pp Tt Pp Tt pp TT",
    "PP tt pp Tt",
    "Pp tt",
  ]
}

test "cottage-7 has the flowers, the counts and the answer that it always had" {
  expect seventh(:cottage) == [
    "A1:Pt A4:PT B1:PT B2:pT B3:PT C2:pT D1:PT",
    "3 height on A1 A2 A3 A4",
    "3 height on C1 C2",
    "2 color on A1 B1 C1 D1",
    "0 height on A3 B3",
    "5 color on A3 B2 C1",
    "5 color on A4 B3 C2 D1",
    "PP tt Pp Tt pp TT Pp TT",
    "PP Tt pp Tt Pp TT",
    "Pp tt pp Tt",
    "Pp Tt",
  ]
}

test "kitchen-7 has the flowers, the counts and the answer that it always had" {
  expect seventh(:kitchen) == [
    "A1:pt A2:pT A4:PT A5:PT B2:PT B3:PT C1:pT C2:PT C3:PT E1:PT",
    "6 color on A1 A2 A3 A4 A5",
    "3 color on B1 B2 B3 B4",
    "5 both on C1 C2 C3",
    "8 color on A1 B1 C1 D1 E1",
    "8 height on A1 B1 C1 D1 E1",
    "5 both on A2 B2 C2 D2",
    "1 both on A4 B4",
    "1 height on A3 B2 C1",
    "4 both on A5 B4 C3 D2 E1",
    "pp tt pp Tt Pp TT PP Tt Pp TT",
    "pp tt Pp TT PP Tt PP TT",
    "pp Tt PP Tt PP Tt",
    "Pp tt PP TT",
    "Pp Tt",
  ]
}

test "cloister-7 has the flowers, the counts and the answer that it always had" {
  expect seventh(:cloister) == [
    "A1:pT A3:PT A4:pT A5:PT A6:PT B1:pT B2:pT C1:pT C2:PT C4:PT D3:pT E1:Pt E2:Pt F1:Pt",
    "7 color on B1 B2 B3 B4 B5",
    "4 height on B1 B2 B3 B4 B5",
    "5 height on D1 D2 D3",
    "8 color on A1 B1 C1 D1 E1 F1",
    "9 height on A1 B1 C1 D1 E1 F1",
    "5 color on A2 B2 C2 D2 E2",
    "7 height on A2 B2 C2 D2 E2",
    "3 both on A5 B5",
    "7 both on A3 B2 C1",
    "3 height on A4 B3 C2 D1",
    "11 both on A5 B4 C3 D2 E1",
    "5 color on A6 B5 C4 D3 E2 F1",
    "6 height on A6 B5 C4 D3 E2 F1",
    "pp Tt Pp Tt Pp TT pp TT Pp Tt PP TT",
    "pp Tt pp Tt Pp TT pp Tt PP Tt",
    "pp Tt Pp Tt Pp Tt Pp TT",
    "Pp tt PP tt pp Tt",
    "PP tt Pp tt",
    "Pp tt",
  ]
}

test "abbey-7 has the flowers, the counts and the answer that it always had" {
  expect seventh(:abbey) == [
    "A3:PT A4:pT A5:PT A6:PT A7:PT B2:PT B5:Pt B6:PT C2:PT C3:pT "
      + "C4:PT C5:Pt D1:Pt D2:Pt D3:pT E2:PT E3:PT F1:Pt F2:PT",
    "5 color on A1 A2 A3 A4 A5 A6 A7",
    "6 color on B1 B2 B3 B4 B5 B6",
    "4 color on A1 B1 C1 D1 E1 F1 G1",
    "10 height on A1 B1 C1 D1 E1 F1 G1",
    "12 both on A2 B2 C2 D2 E2 F2",
    "3 height on A3 B3 C3 D3 E3",
    "8 both on A4 B4 C4 D4",
    "1 color on A5 B5 C5",
    "0 color on A6 B6",
    "6 color on A4 B3 C2 D1",
    "5 height on A4 B3 C2 D1",
    "5 color on A6 B5 C4 D3 E2 F1",
    "12 both on A7 B6 C5 D4 E3 F2 G1",
    "PP TT Pp Tt Pp TT pp Tt Pp Tt PP Tt PP Tt",
    "Pp Tt Pp TT pp Tt pp TT PP tt PP Tt",
    "PP Tt Pp Tt pp Tt Pp Tt PP tt",
    "Pp tt Pp tt pp TT PP Tt",
    "PP tt Pp Tt Pp Tt",
    "Pp tt Pp Tt",
    "Pp tt",
  ]
}

// A change to a rare branch of the setter spoils only some beds. slow/every_bed.sh tries them all.
test "the first thirty beds of each level are unchanged, and so are two late ones" {
  set_time_limit(120s)
  expect Level.all.map(level => fingerprint(level, List.filled_by(30, i => i + 1) + [5000, 9999]))
    == [
      "a2a30e2db0e3fb79",
      "c85bae07b2b88e74",
      "8e335d1f55948d68",
      "7ebf130504b354c0",
      "bb9be52d89f9efef",
    ]
}

// The page runs the setter as JavaScript, and the tests above run it as native code.
test "the page shows the puzzle that's pinned" with test_tabs {
  set_time_limit(120s)
  for level in Level.all {
    name = BedName { level, number: 7 }
    board = Board(setter.set(name))
    tab = open_tab("/?bed={name.slug()}")
    for spot in bed.spots(level.rows) {
      label = tab.attribute(css(plant(name_of(spot))), "aria-label")
      expect label == wording.plant_label(board, board, spot)
    }

    counts = board.puzzle.clues.counts
    expect tab.count(css(".bed .tag")) == counts.size
    for count in counts {
      expect tab.count(css(".line[aria-label*='{wording.holds(count, level.rows)}.']")) == 1
    }

    tab.close()
  }
}
