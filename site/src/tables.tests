import test_tabs { BrowserTab, css }
import ./keeping { FakeKeeping, Keeping }
import ./rules/notebook { Notebook }
import ./rules/samples { at, me, notebook_with, said, she, you }
import ./steps { open_notebook, saved }

with test_tabs, Keeping = FakeKeeping {}

fn collected() -> Notebook {
  var notebook = notebook_with(
    ["walk", "sing"],
    [
      said(at("walk"), "purini"),
      said(at("walk", you), "purinki"),
      said(at("walk", me, "past"), "purirqani", note: "quickly"),
      said(at("sing"), "takini"),
      said(at("sing", you), "takiki"),
      said(at("walk", you), "purinki"),
      said(at("walk", me, "past"), "Purirani"),
    ],
  )
  notebook.decline(:form(at("walk", she)))
  notebook.set_private(:form(at("walk")), true)
  notebook
}

// Row by row, with the present and then the past.
fn entries(tab: BrowserTab) -> List<Text> { tab.texts(css(".entry")) }

// With two verbs, the odd takiki puts all four of the 1SG and 2SG present forms in doubt.
test "each form is in its own row and column, with where it stands" {
  tab = open_notebook(collected())
  tab.click("Tables")
  expect tab.texts(css("th"))[..3] == ["Person", "present", "past"]
  expect entries(tab)[..6] == [
    "purini Recheck Private", "purirqani Purirani Recheck",
    "purinki Confirmed Irregular", "—",
    "Declined", "—",
  ]
  expect entries(tab)[6..9] == ["takini Recheck", "—", "takiki Recheck"]
}

test "a plan with no verbs has no tables" {
  tab = open_notebook(notebook_with([], []), "tables")
  expect tab.is_visible("There are no tables yet. Add verbs, persons and tenses under Plan.")
}

fn open_entry(tab: BrowserTab, row: Int, tense: Int, verb: Int = 1) {
  section = ".tables section:nth-of-type({verb})"
  tab.click(css("{section} tbody tr:nth-of-type({row}) > :nth-child({tense + 1}) .entry"))
}

test "a form's details list each answer, and a slip stops counting but stays" {
  tab = open_notebook(collected(), "tables")
  open_entry(tab, 1, 2)
  expect tab.texts(css(".given .form")) == ["purirqani", "Purirani"]
  expect tab.is_visible("quickly") and tab.texts(css(".standing")) == ["Two answers differ."]

  tab.click(css(".given:last-of-type .row label:last-child input"))
  expect tab.texts(css(".slip .form")) == ["Purirani"] and entries(tab)[1] == "purirqani"
  tab.click(css(".given:first-of-type .row label:first-child input"))
  expect tab.texts(css(".standing")) == ["Marked as unsure."]
}

test "the details say what the pattern suggested" {
  tab = open_notebook(collected(), "tables")
  open_entry(tab, 2, 1, verb: 2)
  expect tab.texts(css(".standing"))
    == ["Breaks the pattern. The other verbs would suggest takinki."]
}

test "a form or a verb can be made private, and public again" {
  tab = open_notebook(collected(), "tables")
  open_entry(tab, 1, 1)
  tab.click("Keep this form out of exports")
  tab.click("Done")
  open_entry(tab, 2, 1)
  tab.click("Keep this form out of exports")
  tab.click("Done")
  tab.click("Private verb: sing")
  expect saved(tab).record.private == [:form(at("walk", you)), :verb("sing")]
  tab.click("Private verb: sing")
  expect saved(tab).record.private == [:form(at("walk", you))]
}

test "declining between sessions asks first, and keeps the answers" {
  tab = open_notebook(collected(), "tables")
  tab.click("Speaker declines sing")
  tab.click("Cancel")
  expect entries(tab)[6] == "takini Recheck"
  tab.click("Speaker declines sing")
  tab.click("Never ask again")
  expect entries(tab)[6..8] == ["takini Declined", "Declined"]

  open_entry(tab, 2, 2)
  tab.click("Speaker declines")
  tab.click("Never ask again")
  expect entries(tab)[3] == "Declined"
}

test "the beginning that a verb's own forms share is set apart" {
  tab = open_notebook(collected(), "tables")
  expect tab.texts(css(".shared")).filter(it => not it.is_empty()) == ["puri", "puri", "puri"]
}
