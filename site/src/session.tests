import test_tabs { BrowserTab, open_tab }
import ./playing { fill, pairs_of }

with test_tabs

// Another tab notes that C1 is Pp, and the browser hasn't told this tab yet. The bed must already
// have a note.
fn write_unheard(tab: BrowserTab) {
  c1 = `{"site":{"spot":{"row":2,"place":0},"gene":"color"},"note":"one_of_each"}`
  saved = tab.stored(:local, "bed/cottage-1") else panic("nothing is saved")
  tab.store(:local, "bed/cottage-1", saved.replace("[", "[{c1},"), is_heard: false)
}

test "a new note keeps one from another tab that this tab hadn't heard of" {
  tab = open_tab("/")
  fill(tab, "A2", "PP")
  write_unheard(tab)
  fill(tab, "A2", "tt")
  tab.reload()
  expect pairs_of(tab, "A2") == "PP tt" and pairs_of(tab, "C1") == "Pp ??"
}
