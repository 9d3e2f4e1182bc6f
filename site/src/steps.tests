// Steps that the page's tests share.
import csv
import json
import test_tabs { BrowserTab, css, open_blank_tab, wait }
import ./rules/cell { Cell }
import ./rules/exports { Format }
import ./rules/notebook { Cover, Notebook, Occasion }
import ./rules/samples { made_up, past_notebook }
import ./rules/starter

pub fn by_last_word(take notebook: Notebook) -> Notebook {
  notebook.apply(:edit_plan(:set_verb_place(:last_word)), Occasion { now: Moment.epoch(), seed: 0 })
  notebook
}

// A new notebook with the starting plan and letters, whose verb is usually the last word.
pub fn quechua(speaker: Str = "Rosa", is_private: Bool = true) -> Notebook {
  cover = Cover {
    language: "Quechua",
    speaker,
    is_speaker_private: is_private,
    letters: starter.letters,
  }

  by_last_word(Notebook(cover, starter.quechua_plan()))
}

// A new notebook of walk and sing in the past, whose verb is usually the last word.
pub fn small_notebook() -> Notebook {
  by_last_word(Notebook(Cover { language: "Quechua" }, past_notebook().plan))
}

pub fn open_notebook(notebook: Notebook, view: Str = "", is_phone: Bool = false) -> BrowserTab {
  tab = open_blank_tab()
  if is_phone {
    tab.add_touch_screen()
    tab.resize(390, 800)
  }

  tab.visit("/")
  tab.store_file("notebooks/test", json.encode(notebook).bytes)
  tab.visit("/?notebook=test&view={view}")
  tab
}

pub fn open_file(tab: BrowserTab, bytes: [u8]) {
  tab.add_file("chosen.json", "application/json", bytes)
  tab.type(css("input[type=file]"), "chosen.json")
}

pub fn begin(tab: BrowserTab, minutes: Int = 30) {
  tab.type("Minutes", "{minutes}")
  tab.click("Begin the session")
}

pub fn in_session(notebook: Notebook, is_phone: Bool = false) -> BrowserTab {
  tab = open_notebook(notebook, is_phone: is_phone)
  begin(tab)
  tab
}

// The form that's being asked for, read from a heading such as "walk · 1SG · past". Every test's
// persons are among Quechua's.
pub fn asking(tab: BrowserTab) -> Cell? {
  heading = try tab.texts(css(".question .eyebrow")).first()
  [verb, gloss, tense] = heading.split_text(" · ").list() else panic("the heading names a form")
  pronoun = starter.quechua_plan().pronouns.first_where(it => it.subject.gloss() == gloss)
  Cell { verb, subject: pronoun?.subject else panic("the heading names a person"), tense }
}

// The same, where there has to be a question.
pub fn waiting(tab: BrowserTab) -> Cell { asking(tab) else panic("a question is waiting") }

pub fn answer(tab: BrowserTab, typed: Str) {
  tab.type("Answer", typed)
  tab.press("enter")
}

// Answers regularly until there's nothing more to ask, and returns what was asked.
pub fn answer_the_rest(tab: BrowserTab) -> List<Cell> {
  var asked = List<Cell>()
  while asking(tab) is some(cell) {
    answer(tab, made_up(cell))
    asked.push(cell)
  }

  asked
}

pub fn end_session(tab: BrowserTab) {
  if asking(tab) is none { return tab.click("Finish the session") }
  tab.click("End session")
  tab.click("End it")
}

// A whole session, of these answers and their notes.
pub fn hold_session(tab: BrowserTab, answers: [(Str, Str)]) {
  tab.click("Sessions")
  begin(tab)
  for (typed, note) in answers {
    tab.type("Note", note)
    answer(tab, typed)
  }

  end_session(tab)
}

// A session of its own, whose one answer is kept private.
pub fn answer_privately(tab: BrowserTab, typed: Str) {
  begin(tab)
  answer(tab, typed)
  tab.click("Keep private")
  end_session(tab)
}

pub fn download_all(tab: BrowserTab) -> Text {
  tab.click("Export")
  count = tab.downloads().size
  wait(1s)  // The browser drops a download that comes too soon after ten others.
  for format in Format.all { tab.click("Download {format.title}") }
  expect tab.downloads().size == count + 4
  tab.downloads().map(file => file.text()).join("\n")
}

// The four files as they are now, without those that were downloaded before.
pub fn latest_files(tab: BrowserTab) -> Text {
  _ = download_all(tab)
  files = tab.downloads()
  files[files.size - 4..].map(file => file.text()).join("\n")
}

// The note of each answer in a CSV that's downloaded now.
pub fn exported_notes(tab: BrowserTab) -> List<Text> {
  _ = download_all(tab)
  files = tab.downloads()
  csv.rows(files[files.size - 2].text(), ',')[1..].map(row => row[8])
}

// The form and the sentence of each answer in the CSV, after `download_all`.
pub fn csv_sentences(tab: BrowserTab) -> List<(Text, Text)> {
  files = tab.downloads()
  csv.rows(files[files.size - 2].text(), ',')[1..].map(row => (row[7], row[11]))
}

pub fn saved(tab: BrowserTab) -> Notebook {
  file = tab.stored_file("notebooks/test") else panic("the notebook isn't saved")
  json.decode<Notebook>(file.body)
}
