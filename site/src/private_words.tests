// What holds for a private word of any kind, whether it's a name, a verb or an answer.
import json
import test_tabs { BrowserTab, css }
import ./keeping { FakeKeeping, Keeping }
import ./rules/cell { Subject }
import ./rules/change { Change }
import ./rules/exports { Format }
import ./rules/notebook { Notebook }
import ./rules/record { Answer }
import ./rules/samples { act, at, me, notebook_with, past_notebook, picked, said, you }
import ./rules/sharing { Shared }
import ./steps { answer_privately, begin, download_all, hold_session, open_notebook, quechua }

with test_tabs, Keeping = FakeKeeping {}

test "a private word is found with any of İ, I, ı and i" {
  tab = open_notebook(quechua("İpek Işık"))
  answer_privately(tab, "içtim")
  hold_session(tab, [
    ("İçtim ve yürüdüm.", ""),
    ("geldim", "IŞIK laughed"),
    ("geldin", "ışık laughed"),
    ("geldi", "ipek laughed"),
    ("geldik", "İPEK laughed"),
  ])
  files = download_all(tab)
  expect files.column("note") == ["", "[withheld]", "[withheld]", "[withheld]", "[withheld]"]
  expect files.columns(["form", "sentence"])[0] == "yürüdüm|[withheld]"
}

test "a private word is found with any apostrophe" {
  tab = open_notebook(quechua(each("T'ika", "Tʼika")))
  answer_privately(tab, "llamkʼani")
  notes = ["Tʼika laughed", "T’ika laughed", "T'ika laughed", "like llamk'ani", "like 'llamkʼani'"]
  hold_session(tab, notes.map(note => ("purini", note)))
  expect download_all(tab).column("note") == List.filled(5, Text("[withheld]"))
}

test "outside that search, two answers that differ in an apostrophe or an i still differ" {
  (first, second) = each(("llamkʼanki", "llamk'anki"), ("ılık", "ilik"))
  cell = at("walk", you, "past")
  tab = open_notebook(past_notebook([said(cell, first), said(cell, second)]), "tables")
  expect tab.texts(css(".entry .form")) == [first, second]
  expect download_all(tab).agenda.contains("walk, 2SG, past. Two answers differ.")
}

test "an apostrophe ends a word, and a private one alone is found in any text that has one" {
  (private, withheld, exported) =
    each(("ani", "like llamkʼani", "like rimani"), ("ʼ", "Juan’s", "Juan"))
  tab = open_notebook(quechua(is_private: false))
  answer_privately(tab, private)
  hold_session(tab, [("purini", withheld), ("purini", exported)])
  expect download_all(tab).column("note") == ["[withheld]", exported]
}

// What Export points out, when walk, 1SG, past is private and sing, 2SG, past has the other
// answers.
fn pointed_out(private: Str, others: [Str]) -> List<Text> {
  hidden = said(at("walk", me, "past"), private)
  var notebook = past_notebook([hidden] + others.map(it => said(at("sing", you, "past"), it)))
  act(edit notebook, :set_private(:form(hidden.cell), true))
  tab = open_notebook(notebook, "export")
  found = tab.texts(css(".mentions li"))
  tab.close()
  found
}

test "private words are pointed out within one answer, and not across two" {
  expect pointed_out("puriq kani", ["takiq puriq", "kani takiq"]).is_empty()
  expect pointed_out("puriq kani", ["takiq puriq", "kani takiq", "mana puriq kani"])
    == ["“puriq kani” is in the answer for sing, 2SG, past."]
}

test "private words aren't pointed out across two of the plan's verbs" {
  expect pointed_out("walk sing", []).is_empty()
}

test "a private apostrophe is pointed out in a form's later answer too" {
  expect pointed_out("ʼ", ["takinki", "llamkʼanki"])
    == ["“ʼ” is in the answer for sing, 2SG, past."]
}

test "a printout of any screen shows nothing private, and nor does the title above it" {
  set_time_limit(120s)
  var notebook = notebook_with(["walk", "taboo"], [said(at("walk"), "hush", note: "hush-note")])
  act(edit notebook, :set_private(:form(at("walk")), true))
  act(edit notebook, :set_private(:verb("taboo"), true))
  act(edit notebook, :edit_cover(:is_speaker_private(true)))
  tab = open_notebook(notebook, "tables")
  expect_unprinted(tab, "hush")
  tab.click(css(".entry", showing: "hush"))
  expect_unprinted(tab, "hush-note")
  tab.click("Done")
  tab.click("Speaker declines taboo")
  expect_unprinted(tab, "Never ask about ‘taboo’")
  tab.click("Cancel")
  tab.click("Export")
  expect_unprinted(tab, "taboo")
  tab.click("Plan")
  tab.click("Remove taboo")
  expect_unprinted(tab, "“taboo” has answers")
  tab.click("Sessions")
  begin(tab)
  tab.type("Answer", "hush")
  expect_unprinted(tab, "hush")
  tab.press_in("Answer", "enter")
  tab.click("Look back")
  expect_unprinted(tab, "hush")
  tab.visit("/")
  expect_unprinted(tab, "Rosa")
}

// A browser prints the page's title at the top of each sheet.
fn expect_unprinted(tab: BrowserTab, secret: Str) {
  expect tab.screen().contains(secret)
  tab.set_printing(true)
  expect tab.texts(css("body *")).is_empty() and not tab.screen().contains(secret)
  expect not tab.title().contains("Rosa")
  tab.set_printing(false)
}

// Each text that someone can type into it has a word of its own, such as "in-note".
fn with_secret(kind: Str) -> Notebook {
  public = Answer { ..said(at("walk"), "in-form", note: "in-note"), question: "in-question" }
  sentence = picked(at("walk"), "*purini in-sentence")
  hidden = said(at("walk", you), if kind == "answer" { "Hush" } else { "purinki" })
  var notebook = notebook_with(["walk", "in-meaning"], [public, sentence, hidden])
  subject = Subject { person: :first, number: :dual, kind: "in-kind" }
  for change in [
    Change.edit_cover(:language("in-language")),
    :edit_cover(:letters("in-letters")),
    :edit_cover(:speaker(if kind == "name" { "Rosa Hush" } else { "in-speaker" })),
    :edit_cover(:is_speaker_private(kind == "name")),
    :edit_plan(:set_wording("walk", "past", me, "in-wording")),
    :edit_plan(
      :set_wording("walk", "in-removed-tense", Subject { ..me, kind: "in-removed-kind" }, "went")
    ),
    :edit_plan(:add_pronoun(subject, "in-words")),
    :edit_plan(:add_tense("in-tense", `in-template {person} {verb}`)),
    :edit_plan(:add_verb(if kind == "verb" { "hush" } else { "taboo" })),
    :set_private(:verb(if kind == "verb" { "hush" } else { "taboo" }), true),
    :set_private(:form(at("walk", you)), true),
  ] {
    act(edit notebook, change)
  }

  notebook
}

test "the page warns just when a file has a private word, wherever that was typed" {
  kind = each("name", "verb", "answer")
  place = each(
    "nowhere",
    "form",
    "sentence",
    "note",
    "question",
    "meaning",
    "language",
    "letters",
    "speaker",
    "wording",
    "kind",
    "words",
    "tense",
    "template",
    "removed-tense",
    "removed-kind",
  )
  text = json.encode(with_secret(kind)).replace("in-{place}", "so HUSH, then")
  notebook = json.decode<Notebook>(text)
  is_exported =
    Format.all.any(format => exports.contents(Shared(notebook), format).contains("HUSH"))
  is_withheld = place is "sentence" | "note" | "question"
  expect is_exported
    == not (is_withheld or place == "nowhere" or (kind, place) == ("name", "speaker"))

  tab = open_notebook(notebook, "export")
  expect tab.count(css(".mentions li")) == if is_exported { 1 } else { 0 }
  expect tab.texts(css(".left-out li")).has("The speaker’s name")
    == (kind == "name" and not is_exported)
  expect tab.texts(css(".withheld li")).join("; ")
    == if is_withheld { "The {place} for walk, 1SG, present" } else { "" }
}
