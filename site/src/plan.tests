import test_tabs { BrowserTab, css }
import ./rules/samples { at, notebook_with, said }
import ./steps { open_notebook, saved }

with test_tabs

fn open_plan() -> BrowserTab {
  open_notebook(notebook_with(["walk"], [said(at("walk"), "purini")]), "plan")
}

fn size(tab: BrowserTab) -> Text { tab.texts(css(".plan-size"))[0].cut('.').0 }

fn listed_questions(tab: BrowserTab) -> Text {
  tab.click("Sessions")
  tab.texts(css(".next-question")).join("\n")
}

test "a verb is added once, and worded for its tenses and persons" {
  tab = open_plan()
  for meaning in ["run away", "Run away"] {
    tab.type("New meaning", meaning)
    tab.click("Add verb")
  }

  expect tab.is_visible("“run away” is already in the plan.")
  expect size(tab) == "2 verbs × 3 persons × 2 tenses = 12 forms"

  tab.click("Wording of run away")
  tab.type("Any person, past", "ran ")
  expect tab.value("Any person, past") == "ran "
  tab.type("Any person, past", "ran away")
  tab.type("3SG she, present", "runs away")
  tab.press("escape")
  questions = listed_questions(tab)
  for question in ["Now I run away", "Now she runs away", "Once she ran away"] {
    expect questions.contains(question)
  }
}

test "a person is added in its place, and can't be left without words" {
  tab = open_plan()
  tab.type("Number", "dual")
  tab.type("Kind", "incl")
  tab.click("Add person")
  expect tab.is_visible("Type the words for this person first.")
  tab.type("Words", "we two")
  tab.click("Add person")
  expect tab.texts(css(".persons strong")) == ["1SG", "2SG", "3SG", "1DU.INCL"]

  for words in ["he", ""] {
    tab.type("Words for 3SG", words)
    tab.press("enter")
  }

  expect tab.value("Words for 3SG") == "he"
  expect listed_questions(tab).contains("Once we two walk")
}

test "only what hasn't been asked about can be removed" {
  tab = open_plan()
  tab.click("Remove walk")
  expect tab.is_visible(
    "“walk” has answers or the speaker’s wishes attached to it, so it has to stay."
  )
  tab.click("Remove 2SG")
  tab.click("Remove")
  expect size(tab) == "1 verb × 2 persons × 2 tenses = 4 forms"
  expect saved(tab).record.answers.size == 1
}
