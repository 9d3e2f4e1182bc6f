import test_tabs { BrowserTab, css }
import ./keeping { FakeKeeping, Keeping }
import ./rules/notebook { Notebook }
import ./rules/samples { act, at, me, notebook_with, said, she, you }
import ./steps { answer, begin, by_last_word, end_session, open_notebook, saved, small_notebook }

with test_tabs, Keeping = FakeKeeping {}

fn collected() -> Notebook {
  var notebook = notebook_with(
    ["walk", "sing"],
    [
      said(at("walk"), "purini"),
      said(at("walk", you), "purinki"),
      said(at("walk", me, "past"), "purirqani", note: "quickly"),
      said(at("sing"), "takini"),
      said(at("sing", you), "takiki"),
      said(at("walk", you), "purinki"),
      said(at("walk", me, "past"), "Purirani"),
    ],
  )
  act(edit notebook, :decline(:form(at("walk", she))))
  act(edit notebook, :set_private(:form(at("walk")), true))
  notebook
}

// Row by row, with the present and then the past.
fn entries(tab: BrowserTab) -> List<Text> { tab.texts(css(".entry")) }

// With two verbs, the odd takiki puts all four of the 1SG and 2SG present forms in doubt.
test "each form is in its own row and column, with where it stands" {
  tab = open_notebook(collected())
  tab.click("Tables")
  expect tab.texts(css("th"))[..3] == ["Person", "present", "past"]
  expect entries(tab)[..6] == [
    "purini Recheck Private", "purirqani Purirani Recheck",
    "purinki Confirmed Irregular", "—",
    "Declined", "—",
  ]
  expect entries(tab)[6..9] == ["takini Recheck", "—", "takiki Recheck"]
}

test "a plan with no verbs has no tables" {
  tab = open_notebook(notebook_with([], []), "tables")
  expect tab.is_visible("There are no tables yet. Add verbs, persons and tenses under Plan.")
}

fn open_entry(tab: BrowserTab, row: Int, tense: Int, verb: Int = 1) {
  section = ".tables section:nth-of-type({verb})"
  tab.click(css("{section} tbody tr:nth-of-type({row}) > :nth-child({tense + 1}) .entry"))
}

test "a form's details list each answer, and a slip stops counting but stays" {
  tab = open_notebook(collected(), "tables")
  open_entry(tab, 1, 2)
  expect tab.texts(css(".given .form")) == ["purirqani", "Purirani"]
  expect tab.is_visible("quickly") and tab.texts(css(".standing")) == ["Two answers differ."]

  tab.click(css(".given:last-of-type .row label:last-child input"))
  expect tab.texts(css(".slip .form")) == ["Purirani"] and entries(tab)[1] == "purirqani"
  tab.click(css(".given:first-of-type .row label:first-child input"))
  expect tab.texts(css(".standing")) == ["Marked as unsure."]
}

test "the details say what the pattern suggested" {
  tab = open_notebook(collected(), "tables")
  open_entry(tab, 2, 1, verb: 2)
  expect tab.texts(css(".standing"))
    == ["Breaks the pattern. The other verbs would suggest takinki."]
}

test "a form or a verb can be made private, and public again" {
  tab = open_notebook(collected(), "tables")
  open_entry(tab, 1, 1)
  tab.click("Keep this form out of exports")
  tab.click("Done")
  open_entry(tab, 2, 1)
  tab.click("Keep this form out of exports")
  tab.click("Done")
  tab.click("Private verb: sing")
  expect saved(tab).record.private == [:form(at("walk", you)), :verb("sing")]
  tab.click("Private verb: sing")
  expect saved(tab).record.private == [:form(at("walk", you))]
}

test "declining between sessions asks first, and keeps the answers" {
  tab = open_notebook(collected(), "tables")
  tab.click("Speaker declines sing")
  tab.click("Cancel")
  expect entries(tab)[6] == "takini Recheck"
  tab.click("Speaker declines sing")
  tab.click("Never ask again")
  expect entries(tab)[6..8] == ["takini Declined", "Declined"]

  open_entry(tab, 2, 2)
  tab.click("Speaker declines")
  tab.click("Never ask again")
  expect entries(tab)[3] == "Declined"
}

test "the beginning that a verb's own forms share is set apart" {
  tab = open_notebook(collected(), "tables")
  expect tab.texts(css(".shared")).filter(it => not it.is_empty()) == ["puri", "puri", "puri"]
}

test "a form that varies is settled, and one that's unlike the rest of its verb is rechecked" {
  answers = [
    said(at("walk", me), "purini"),
    said(at("walk", you), "purinki"),
    said(at("walk", she), "purin"),
    said(at("walk", me, "past"), "hamurqani"),
    said(at("walk", you, "past"), "purirqanki"),
    said(at("walk", you, "past"), "puriranki"),
    said(at("walk", you, "past"), "puriranki"),
  ]
  tab = open_notebook(by_last_word(notebook_with(["walk"], answers)), "tables")
  expect entries(tab)[3] == "purirqanki puriranki Varies"
  open_entry(tab, 1, 2)
  expect tab.texts(css(".standing"))
    == ["Breaks the pattern. It looks unlike the rest of this verb."]
  tab.click("Done")
  tab.click("Sessions")
  expect tab.texts(css(".next-question small")) == ["walk, 1SG, past", "walk, 3SG, past"]
}

test "a declined verb has no table, and a private verb locks its forms' marks until it's lifted" {
  tab = open_notebook(small_notebook(), "tables")
  tab.click("Speaker declines sing")
  tab.click("Never ask again")
  tab.click("Private verb: walk")
  expect tab.texts(css(".tables section:nth-of-type(2) .badge"))
    == ["Declined, and never asked again"]
  expect [1, 2].map(verb => tab.count(css(".tables section:nth-of-type({verb}) table"))) == [1, 0]

  tab.click("Sessions")
  begin(tab)
  answer(tab, "purini")
  expect tab.is_checked("Keep private") and tab.is_disabled("Keep private")
  end_session(tab)

  box = "Keep this form out of exports"
  tab.click("Tables")
  tab.click(css(".entry", showing: "purini"))
  expect tab.is_checked(box) and tab.is_disabled(box)
  tab.click("Done")
  tab.click("Private verb: walk")
  tab.click(css(".entry", showing: "purini"))
  expect not tab.is_checked(box)
  tab.click(box)
  expect tab.is_checked(box)
}
