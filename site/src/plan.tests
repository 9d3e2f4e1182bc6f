import test_tabs { BrowserTab, css, open_tab }
import ./keeping { FakeKeeping, Keeping }
import ./rules/samples { at, notebook_with, said }
import ./steps { begin, open_notebook, saved }

with test_tabs, Keeping = FakeKeeping {}

fn open_plan() -> BrowserTab {
  open_notebook(notebook_with(["walk"], [said(at("walk"), "purini")]), "plan")
}

fn size(tab: BrowserTab) -> Text { tab.texts(css(".plan-size"))[0].cut('.').0 }

fn listed_questions(tab: BrowserTab) -> Text {
  tab.click("Sessions")
  tab.texts(css(".next-question")).join("\n")
}

test "a verb is added once, and worded for its tenses and persons" {
  tab = open_plan()
  for meaning in ["run away", "Run away"] {
    tab.type("New meaning", meaning)
    tab.click("Add verb")
  }

  expect tab.is_visible("“run away” is already in the plan.")
  expect size(tab) == "2 verbs × 3 persons × 2 tenses = 12 forms"

  tab.click("Wording of run away")
  tab.type("Any person, past", "ran ")
  expect tab.value("Any person, past") == "ran "
  tab.type("Any person, past", "ran away")
  tab.type("3SG she, present", "runs away")
  tab.press("escape")
  questions = listed_questions(tab)
  for question in ["Now I run away", "Now she runs away", "Once she ran away"] {
    expect questions.contains(question)
  }
}

test "a person is added in its place, and can't be left without words" {
  tab = open_plan()
  tab.type("Number", "dual")
  tab.type("Kind", "incl")
  tab.click("Add person")
  expect tab.is_visible("Type the words for this person first.")
  tab.type("Words", "we two")
  tab.click("Add person")
  expect tab.texts(css(".persons strong")) == ["1SG", "2SG", "3SG", "1DU.INCL"]

  for words in ["he", ""] {
    tab.type("Words for 3SG", words)
    tab.press("enter")
  }

  expect tab.value("Words for 3SG") == "he"
  expect listed_questions(tab).contains("Once we two walk")
}

test "only what hasn't been asked about can be removed" {
  tab = open_plan()
  tab.click("Remove walk")
  expect tab.is_visible(
    "“walk” has answers or the speaker’s wishes attached to it, so it has to stay."
  )
  tab.click("Remove 2SG")
  tab.click("Remove")
  expect size(tab) == "1 verb × 2 persons × 2 tenses = 4 forms"
  expect saved(tab).record.answers.size == 1
}

test "a template is previewed, and isn't saved until it has both slots" {
  tab = open_plan()
  tab.click("Questions for past")
  tab.type("Templates", `Long ago {person} walked`)
  tab.click("Save")
  expect tab.is_visible(`“Long ago {person} walked” needs {verb} in it.`)
  tab.type("Templates", `Long ago {person} did {verb}`)
  expect tab.texts(css(".preview li")) == ["Long ago I did walk"]
  tab.click("Save")

  tab.click("Questions for past")
  tab.type("Templates", `Never mind {person} {verb}`)
  tab.click("Cancel")
  questions = listed_questions(tab)
  expect questions.contains("Long ago she did walk") and not questions.contains("Never mind")
}

test "a plan can be made from nothing, in another language" {
  tab = open_tab("/")
  tab.click("Start a notebook")
  tab.type("Language", "Aymara")
  tab.click("Begin with Quechua’s persons and tenses, and four verbs")
  tab.click("Create")
  expect size(tab) == "0 verbs × 0 persons × 0 tenses = 0 forms"

  tab.type("New meaning", "cantar")
  tab.click("Add verb")
  tab.type("Words", "yo")
  tab.click("Add person")
  tab.click("Add tense")
  tab.type("Name", "futuro")
  tab.type("Templates", `¿Cómo se dice «{person} voy a {verb}»?`)
  tab.click("Save")
  tab.type("Letters at hand", "ä  ï")
  tab.click("On to the interview →")
  begin(tab)
  expect tab.texts(css("h1")) == ["¿Cómo se dice «yo voy a cantar»?"]
  expect tab.texts(css(".letter")) == ["ä", "ï"]
}

test "a notebook keeps its language if that's blanked, and is erased only after a yes" {
  tab = open_plan()
  tab.type("Language", " ")
  tab.type("Speaker", "Rosa Q.")
  tab.click("Erase this notebook")
  tab.click("Cancel")
  expect tab.texts(css("h1")) == ["Quechua with Rosa Q."]
  tab.click("Erase this notebook")
  tab.click("Erase it")
  expect tab.is_visible("Start a notebook") and tab.stored_file("notebooks/test") is none
}

test "a new notebook takes the whole answer for the verb, and keeps another choice" {
  tab = open_tab("/")
  tab.click("Start a notebook")
  tab.type("Language", "Quechua")
  tab.click("Create")
  expect tab.value("The verb is usually") == "whole_answer"
  for (label, name) in [
    ("the last word", "last_word"), ("the first word", "first_word"),
    ("the whole answer", "whole_answer"),
  ] {
    tab.type("The verb is usually", label)
    tab.reload()
    expect tab.value("The verb is usually") == name
  }
}
