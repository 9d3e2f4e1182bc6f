import test_tabs { BrowserTab, css }
import ./rules/notebook { Notebook }
import ./rules/samples { at, me, notebook_with, said, she, you }
import ./steps { open_notebook }

with test_tabs

fn collected() -> Notebook {
  var notebook = notebook_with(
    ["walk", "sing"],
    [
      said(at("walk"), "purini"),
      said(at("walk", you), "purinki"),
      said(at("walk", me, "past"), "purirqani", note: "quickly"),
      said(at("sing"), "takini"),
      said(at("sing", you), "takiki"),
      said(at("walk", you), "purinki"),
      said(at("walk", me, "past"), "Purirani"),
    ],
  )
  notebook.decline(:form(at("walk", she)))
  notebook.set_private(:form(at("walk")), true)
  notebook
}

// Row by row, with the present and then the past.
fn entries(tab: BrowserTab) -> List<Text> { tab.texts(css(".entry")) }

// With two verbs, the odd takiki puts all four of the 1SG and 2SG present forms in doubt.
test "each form is in its own row and column, with where it stands" {
  tab = open_notebook(collected())
  tab.click("Tables")
  expect tab.texts(css("th"))[..3] == ["Person", "present", "past"]
  expect entries(tab)[..6] == [
    "purini Recheck Private", "purirqani Purirani Recheck",
    "purinki Confirmed Irregular", "—",
    "Declined", "—",
  ]
  expect entries(tab)[6..9] == ["takini Recheck", "—", "takiki Recheck"]
}

test "a plan with no verbs has no tables" {
  tab = open_notebook(notebook_with([], []), "tables")
  expect tab.is_visible("There are no tables yet. Add verbs, persons and tenses under Plan.")
}
