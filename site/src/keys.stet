// What each key does.
import widgets/shortcuts { Command, Keys }
import ./bed { Way }
import ./genes { Gene }
import ./notes { Note }

pub type Action =
  | move(Way)
  | choose(Gene, Note)
  | rub_out
  | hint
  | close_hint
  | what_if
  | undo
  | redo

// Whether it goes on while its key is held down. A choice mustn't, since a second one rubs it out.
pub fn Action.repeats(self) -> Bool { self is :move(_) | :undo | :redo }

// The arrows and digits play whatever has the focus, which never hears them. The other keys are
// heard there too, and don't play from a toast.
pub fn Action.plays_anywhere(self) -> Bool { self is :move(_) | :choose(_, _) }

// The notes, in the order of their buttons and keys. The three whole pairs come first.
pub const choices = [Note.both_strong, :one_of_each, :both_weak, :one_strong, :one_weak]

// These are digits, since a letter under a button would look like one more gene.
pub table choice_keys(gene: Gene) -> List<Keys> {
  :color  => ["1", "2", "3", "4", "5"]
  :height => ["6", "7", "8", "9", "0"]
}

pub fn commands() -> List<Command<Action>> { general_commands() + choice_commands() }

pub fn general_commands() -> List<Command<Action>> {
  [
    Command { id: :move(:left), label: "Go left", keys: "left" },
    Command { id: :move(:right), label: "Go right", keys: "right" },
    Command { id: :move(:up), label: "Go up", keys: "up" },
    Command { id: :move(:down), label: "Go down", keys: "down" },
    Command { id: :rub_out, label: "Rub out a plant's notes", keys: "backspace" },
    Command { id: :hint, label: "Ask for a hint", keys: "h" },
    Command { id: :close_hint, label: "Close the hint", keys: "escape" },
    Command { id: :what_if, label: "Try a “what if?”", keys: "w" },
    Command { id: :undo, label: "Undo", keys: "mod+z" },
    Command { id: :redo, label: "Redo", keys: "mod+shift+z" },
  ]
}

fn choice_commands() -> List<Command<Action>> {
  var found = List<Command<Action>>()
  for gene in Gene.all {
    for i, note in choices {
      found.push(Command {
        id: :choose(gene, note),
        label: note.spelled(gene),
        keys: choice_keys(gene)[i],
      })
    }
  }

  found
}
