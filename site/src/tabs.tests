import test_tabs { open_tab }
import ./rules/samples { at, me, past_notebook, said }
import ./steps { download_all, open_notebook }

with test_tabs

test "trying a failed save again doesn't undo a private mark that was made meanwhile" {
  first = open_notebook(past_notebook([said(at("walk", me, "past"), "purirqani")]), "tables")
  second = open_tab(first.address())
  first.set_storage_full(true)
  first.click("Private verb: sing")
  first.set_storage_full(false)

  // She makes the mark in the second tab, if that lets her.
  marking = if second.is_visible("Private verb: walk") { second } else { first }
  marking.click("Private verb: walk")
  if first.is_visible("Try again") { first.click("Try again") }
  expect not download_all(first).contains("purirqani")
}
