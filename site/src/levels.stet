// The five kinds of bed, from the gentlest to the hardest.
import ./bed { Rows }
import ./solver { Reasoning }

// `flowers` is how many plants the setter shows. With `mixes`, some counts add up both genes.
// `what_ifs` is the fewest and the most times that the player has to suppose something.
pub table Level | rows: Rows | flowers: Size | most_counts: Int | mixes: Bool
    | what_ifs: (Int, Int) {
  window   | 3 | 5  | 4  | false | (0, 0)
  cottage  | 4 | 7  | 6  | false | (0, 0)
  kitchen  | 5 | 10 | 9  | true  | (0, 0)
  cloister | 6 | 14 | 13 | true  | (1, 3)
  abbey    | 7 | 19 | 17 | true  | (3, 8)
}

pub fn Level.reasoning(self) -> Reasoning {
  if @what_ifs.1 == 0 { :direct } else { :what_if }
}

pub const last_number = 9999

pub type Number = Int where 1 <= it <= last_number

// Names a bed. The same name gives everyone the same puzzle.
pub data BedName { level: Level, number: Number }
