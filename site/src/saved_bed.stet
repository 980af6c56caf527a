// The form in which the browser keeps a bed's notes. People have these saved already, so a field
// can't be renamed or moved.
import json { Json }
import ./board { Board }
import ./puzzle { Puzzle }
import ./rules { Finding }
import ./trial { Trial }

// `written` is the ink.
pub data SavedBed { written: List<Finding> = [], trial: SavedTrial? = none }
SavedBed is Json

// `hint_words` are those of the hint that opened the trial, for as long as it's unchanged.
pub data SavedTrial { supposed: Finding, penciled: List<Finding> = [], hint_words: List<Text> = [] }
SavedTrial is Json

pub fn SavedBed.of_ink(ink: Board) -> SavedBed { SavedBed { written: ink.written() } }

pub fn SavedBed.of_trial(trial: Trial, hint_words: List<Text> = []) -> SavedBed {
  saved = SavedTrial { supposed: trial.supposed, penciled: trial.penciled(), hint_words }
  SavedBed { ..SavedBed.of_ink(trial.ink), trial: saved }
}

// A note that goes against a flower is left out.
pub fn SavedBed.ink_on(self, puzzle: Puzzle) -> Board { Board(puzzle, written: @written) }

// A trial that couldn't have begun on this ink is left out.
pub fn SavedBed.trial_on(self, ink: Board) -> Trial? {
  saved = try @trial
  Trial.begin(ink, saved.supposed)?.after_penciling(saved.penciled)
}
