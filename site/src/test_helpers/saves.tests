// Reads and writes what the browser keeps of a bed. The JSON is spelled out here, and mustn't come
// from saved_bed.stet, or a change that lost people's notes would change the tests too.
import test_tabs { BrowserTab }
import ./shown { row_and_place }

// A plant's name and one of its pairs, such as ("A2", "P?").
pub type Entry = (Text, Text)

// A save with this ink, and with a trial if something is supposed.
pub fn save_with(ink: [Entry], supposed: Entry? = none) -> Text {
  written = `"written":[` + ink.map(entry_json).join(",") + "]"
  entry = supposed else return "\{{written}}"
  "\{{written},\"trial\":\{\"supposed\":{entry_json(entry)}}}"
}

// The same save with one more note in ink. It must have one already.
pub fn with_more_ink(save: Str, entry: Entry) -> Text {
  ink = `"written":[`
  save.replace(ink, "{ink}{entry_json(entry)},")
}

fn entry_json(entry: Entry) -> Text {
  (name, pair) = entry
  (row, place) = row_and_place(name)
  gene = if pair.lower_ascii().has('p') { "color" } else { "height" }
  site = "\{\"spot\":\{\"row\":{row},\"place\":{place}},\"gene\":\"{gene}\"}"
  "\{\"site\":{site},\"note\":\"{note_name(pair)}\"}"
}

fn note_name(pair: Str) -> Str {
  match pair {
    "PP" | "TT" => "both_strong"
    "Pp" | "Tt" => "one_of_each"
    "pp" | "tt" => "both_weak"
    "P?" | "T?" => "one_strong"
    "?p" | "?t" => "one_weak"
    else => panic("no such note is saved")
  }
}

// `slug` names the bed, as in "window-1".
pub fn save_of(tab: BrowserTab, slug: Str) -> Text {
  tab.stored(:local, "bed/{slug}") else panic("nothing is saved")
}

// Saves as another tab would. Without `is_heard`, the browser hasn't told this tab yet.
pub fn put_save(tab: BrowserTab, slug: Str, save: Str, is_heard: Bool = true) {
  tab.store(:local, "bed/{slug}", save, is_heard: is_heard)
}
