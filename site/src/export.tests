import json
import test_tabs { BrowserTab, css, open_tab }
import ./keeping { FakeKeeping, Keeping }
import ./rules/cell { Subject }
import ./rules/change { Change }
import ./rules/exports { Format }
import ./rules/notebook { Notebook, Occasion }
import ./rules/record { Answer }
import ./rules/samples { at, made_up, me, notebook_with, picked, said, you }
import ./rules/sharing { Shared }
import ./steps {
  answer, answer_the_rest, asking, begin, download, download_all, end_session, hold_session,
  in_session, open_file, open_notebook, quechua, saved, waiting,
}

with test_tabs, Keeping = FakeKeeping {}

test "an answer that was marked private is in no file, and nor is its recheck" {
  tab = in_session(notebook_with(["walk"], []))
  secret = waiting(tab)
  tab.click("Private")
  tab.click("Unsure")
  tab.type("Note", "hush-note")
  answer(tab, "hush-one")
  while asking(tab) is some(cell) {
    answer(tab, if cell == secret { "hush-two" } else { "open-word" })
  }

  end_session(tab)
  tab.click("Tables")
  expect tab.count(css(".entry"), showing: "hush-two") == 1

  files = download_all(tab)
  expect tab.downloads().map(file => file.name) == [
    "quechua-tables.html", "quechua-next-session.txt", "quechua-answers.csv",
    "quechua-notebook.json",
  ]
  expect files.contains("open-word") and files.contains("Rosa") and not files.contains("hush")
  expect tab.texts(css(".left-out li")) == ["The form {secret.label()}"]
}

test "a private verb and a private name are in no file" {
  tab = open_tab("/")
  tab.click("Try the Quechua example")
  tab.click("Plan")
  tab.click("Keep the speaker’s name private")
  files = download_all(tab)
  expect tab.texts(css(".left-out li")) == ["The speaker’s name", "Everything about ‘dream’"]
  expect files.contains("takirani") and files.contains("takirqani")
  for secret in ["dream", "musqu", "Rosa"] { expect not files.contains(secret) }
}

test "a notebook file opens on another device, where what was declined still isn't asked" {
  var notebook = notebook_with(["walk", "die"], [said(at("walk"), made_up(at("walk")))])
  notebook.decline(:verb("die"))
  tab = open_notebook(notebook, "export")
  file = download(tab, :notebook)

  phone = open_tab("/", browser: "phone")
  open_file(phone, file)
  expect phone.texts(css(".stats dd")) == ["1", "0", "5", "6"]
  begin(phone)
  asked = answer_the_rest(phone)
  expect asked.size == 5 and asked.all(it => it.verb == "walk")
}

test "opening a notebook's own file leaves that notebook, and its private answers, alone" {
  var notebook = notebook_with(["walk"], [said(at("walk"), "hush")])
  notebook.set_private(:form(at("walk")), true)
  tab = open_notebook(notebook, "export")
  file = download(tab, :notebook)
  tab.click("← All notebooks")
  open_file(tab, file)
  tab.click("← All notebooks")
  expect tab.count(css(".shelf li")) == 2 and saved(tab) == notebook
}

test "an answer and its note are saved, shown and exported just as they were typed" {
  // The accents are separate characters, which tidying would join to their letters.
  (form, note) = (" N\u{303}awi  ʼa ", "said  e\u{301}asily ")
  tab = in_session(notebook_with(["walk"], []))
  question = tab.texts(css("h1"))[0]
  tab.type("Note", note)
  answer(tab, form)
  tab.reload()
  end_session(tab)
  expect saved(tab).record.answers.map(it => (it.question, it.session, it.typed, it.note))
    == [(question, 2, form, note)]

  tab.click("Tables")
  expect tab.texts(css(".entry .form")) == ["N\u{303}awi ʼa"]
  files = download_all(tab)
  for text in [form, note] { expect files.having(text) == [:tables, :answers, :notebook] }
}

test "a file that isn't a notebook is turned down" {
  tab = open_tab("/")
  open_file(tab, [255, 0, 1])
  expect tab.is_visible("That isn’t a notebook file from this page.")
  expect tab.count(css(".shelf li")) == 0
}

test "a question that's ticked as private stays so, however it's left and comes back" {
  leaving = each("skip", "end", "reload")
  tab = in_session(notebook_with(["walk"], []))
  secret = waiting(tab)
  tab.click("Private")
  match leaving {
    "skip" => {
      tab.click("Skip for today")
      _ = answer_the_rest(tab)
      end_session(tab)
      begin(tab)
    }
    "end" => {
      end_session(tab)
      begin(tab)
    }
    else => tab.reload()
  }

  while asking(tab) is some(cell) {
    expect tab.is_checked("Private") == (cell == secret)
    answer(tab, if cell == secret { "hush" } else { made_up(cell) })
  }

  end_session(tab)
  expect saved(tab).record.answers.any(it => it.typed == "hush")
  files = download_all(tab)
  expect files.contains("walk-") and not files.contains("hush")
}

test "a printout of any screen shows nothing private, and nor does the title above it" {
  set_time_limit(120s)
  var notebook = notebook_with(["walk", "taboo"], [said(at("walk"), "hush", note: "hush-note")])
  notebook.set_private(:form(at("walk")), true)
  notebook.set_private(:verb("taboo"), true)
  notebook.edit_cover(:is_speaker_private(true))
  tab = open_notebook(notebook, "tables")
  expect_unprinted(tab, "hush")
  tab.click(css(".entry", showing: "hush"))
  expect_unprinted(tab, "hush-note")
  tab.click("Done")
  tab.click("Speaker declines taboo")
  expect_unprinted(tab, "Never ask about ‘taboo’")
  tab.click("Cancel")
  tab.click("Export")
  expect_unprinted(tab, "taboo")
  tab.click("Plan")
  tab.click("Remove taboo")
  expect_unprinted(tab, "“taboo” has answers")
  tab.click("Sessions")
  begin(tab)
  tab.type("Answer", "hush")
  expect_unprinted(tab, "hush")
  tab.press_in("Answer", "enter")
  tab.click("Look back")
  expect_unprinted(tab, "hush")
  tab.visit("/")
  expect_unprinted(tab, "Rosa")
}

// A browser prints the page's title at the top of each sheet.
fn expect_unprinted(tab: BrowserTab, secret: Str) {
  expect tab.screen().contains(secret)
  tab.set_printing(true)
  expect tab.texts(css("body *")).is_empty() and not tab.screen().contains(secret)
  expect not tab.title().contains("Rosa")
  tab.set_printing(false)
}

test "a private name that's in a note is withheld, and the page says so" {
  var notebook = notebook_with(["walk"], [said(at("walk"), "purini", note: "Rosa’s aunt says so.")])
  notebook.edit_cover(:is_speaker_private(true))
  tab = open_notebook(notebook, "export")
  expect tab.texts(css(".withheld li")) == ["The note for walk, 1SG, present"]
  expect not download_all(tab).contains("Rosa")
}

// Each text that someone can type into it has a word of its own, such as "in-note".
fn with_secret(kind: Str) -> Notebook {
  public = Answer { ..said(at("walk"), "in-form", note: "in-note"), question: "in-question" }
  sentence = picked(at("walk"), "*purini in-sentence")
  hidden = said(at("walk", you), if kind == "answer" { "Hush" } else { "purinki" })
  var notebook = notebook_with(["walk", "in-meaning"], [public, sentence, hidden])
  subject = Subject { person: :first, number: :dual, kind: "in-kind" }
  for change in [
    Change.edit_cover(:language("in-language")),
    :edit_cover(:letters("in-letters")),
    :edit_cover(:speaker(if kind == "name" { "Rosa Hush" } else { "in-speaker" })),
    :edit_cover(:is_speaker_private(kind == "name")),
    :edit_plan(:set_wording("walk", "past", me, "in-wording")),
    :edit_plan(
      :set_wording("walk", "in-removed-tense", Subject { ..me, kind: "in-removed-kind" }, "went")
    ),
    :edit_plan(:add_pronoun(subject, "in-words")),
    :edit_plan(:add_tense("in-tense", `in-template {person} {verb}`)),
    :edit_plan(:add_verb(if kind == "verb" { "hush" } else { "taboo" })),
    :set_private(:verb(if kind == "verb" { "hush" } else { "taboo" }), true),
    :set_private(:form(at("walk", you)), true),
  ] {
    notebook.apply(change, Occasion { now: Moment.epoch(), seed: 0 })
  }

  notebook
}

test "the page warns just when a file has a private word, wherever that was typed" {
  kind = each("name", "verb", "answer")
  place = each(
    "nowhere",
    "form",
    "sentence",
    "note",
    "question",
    "meaning",
    "language",
    "letters",
    "speaker",
    "wording",
    "kind",
    "words",
    "tense",
    "template",
    "removed-tense",
    "removed-kind",
  )
  text = json.encode(with_secret(kind)).replace("in-{place}", "so HUSH, then")
  notebook = json.decode<Notebook>(text)
  is_exported =
    Format.all.any(format => exports.contents(Shared(notebook), format).contains("HUSH"))
  is_withheld = place is "sentence" | "note" | "question"
  expect is_exported
    == not (is_withheld or place == "nowhere" or (kind, place) == ("name", "speaker"))

  tab = open_notebook(notebook, "export")
  expect tab.count(css(".mentions li")) == if is_exported { 1 } else { 0 }
  expect tab.texts(css(".left-out li")).has("The speaker’s name")
    == (kind == "name" and not is_exported)
  expect tab.texts(css(".withheld li")).join("; ")
    == if is_withheld { "The {place} for walk, 1SG, present" } else { "" }
}

test "the CSV guards a sign after a comma or a semicolon, and the other files leave it as typed" {
  tab = open_notebook(quechua(is_private: false))
  hold_session(tab, [("arí,=mi purini", "a,-ni;+x")])
  files = download_all(tab)
  expect files.columns(["form", "sentence", "note"]) == ["purini|arí,'=mi purini|a,'-ni;'+x"]
  expect files.tables.contains("arí,=mi <b>purini</b>") and files.tables.contains("a,-ni;+x")
  expect files.notebook.contains(`"arí,=mi purini"`) and files.notebook.contains(`"a,-ni;+x"`)
}
