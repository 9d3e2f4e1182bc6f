import test_tabs { BrowserTab, css }
import ./rules/samples { notebook_with }
import ./steps { answer, begin, open_notebook }

with test_tabs

fn is_warning(tab: BrowserTab) -> Bool { tab.count(css("[role=alert]"), showing: "saved") > 0 }

test "the page goes on saying that it can't save, for as long as it can't" {
  tab = open_notebook(notebook_with(["walk"], []))
  begin(tab)
  tab.set_storage_full(true)
  answer(tab, "purini")
  expect is_warning(tab)
  if tab.is_visible("Dismiss") { tab.click("Dismiss") }
  answer(tab, "purinki")
  expect is_warning(tab)
}
