// Steps that the page's tests share.
import csv
import json
import test_tabs { BrowserTab, css, open_blank_tab, wait }
import ./rules/cell { Cell }
import ./rules/cover { Cover }
import ./rules/exports { Format }
import ./rules/notebook { Notebook }
import ./rules/samples { act, made_up, past_notebook }
import ./rules/starter

pub fn by_last_word(take notebook: Notebook) -> Notebook {
  act(edit notebook, :edit_plan(:set_verb_place(:last_word)))
  notebook
}

// A new notebook with the starting plan and letters, whose verb is usually the last word.
pub fn quechua(speaker: Str = "Rosa", is_private: Bool = true) -> Notebook {
  cover = Cover {
    language: "Quechua",
    speaker,
    is_speaker_private: is_private,
    letters: starter.letters,
  }

  by_last_word(Notebook(cover, starter.quechua_plan()))
}

// A new notebook of walk and sing in the past, whose verb is usually the last word.
pub fn small_notebook() -> Notebook {
  by_last_word(Notebook(Cover { language: "Quechua" }, past_notebook().plan))
}

pub fn open_notebook(notebook: Notebook, view: Str = "", is_phone: Bool = false) -> BrowserTab {
  tab = open_blank_tab()
  if is_phone {
    tab.add_touch_screen()
    tab.resize(390, 800)
  }

  tab.visit("/")
  tab.store_file("notebooks/test", json.encode(notebook).bytes)
  tab.visit("/?notebook=test&view={view}")
  tab
}

pub fn open_file(tab: BrowserTab, bytes: [u8]) {
  tab.add_file("chosen.json", "application/json", bytes)
  tab.type(css("input[type=file]"), "chosen.json")
}

pub fn begin(tab: BrowserTab, minutes: Int = 30) {
  tab.type("Minutes", "{minutes}")
  tab.click("Begin the session")
}

pub fn in_session(notebook: Notebook, is_phone: Bool = false) -> BrowserTab {
  tab = open_notebook(notebook, is_phone: is_phone)
  begin(tab)
  tab
}

// The form that's being asked for, read from a heading such as "walk · 1SG · past". Every test's
// persons are among Quechua's.
pub fn asking(tab: BrowserTab) -> Cell? {
  heading = try tab.texts(css(".question .eyebrow")).first()
  [verb, gloss, tense] = heading.split_text(" · ").list() else panic("the heading names a form")
  pronoun = starter.quechua_plan().pronouns.first_where(it => it.subject.gloss() == gloss)
  Cell { verb, subject: pronoun?.subject else panic("the heading names a person"), tense }
}

// The same, where there has to be a question.
pub fn waiting(tab: BrowserTab) -> Cell { asking(tab) else panic("a question is waiting") }

pub fn answer(tab: BrowserTab, typed: Str) {
  tab.type("Answer", typed)
  tab.press("enter")
}

// Answers regularly until there's nothing more to ask, and returns what was asked.
pub fn answer_the_rest(tab: BrowserTab) -> List<Cell> {
  var asked = List<Cell>()
  while asking(tab) is some(cell) {
    answer(tab, made_up(cell))
    asked.push(cell)
  }

  asked
}

pub fn end_session(tab: BrowserTab) {
  if asking(tab) is none { return tab.click("Finish the session") }
  tab.click("End session")
  tab.click("End it")
}

// A whole session, of these answers and their notes.
pub fn hold_session(tab: BrowserTab, answers: [(Str, Str)]) {
  tab.click("Sessions")
  begin(tab)
  for (typed, note) in answers {
    tab.type("Note", note)
    answer(tab, typed)
  }

  end_session(tab)
}

// A session of its own, whose one answer is kept private.
pub fn answer_privately(tab: BrowserTab, typed: Str) {
  begin(tab)
  answer(tab, typed)
  tab.click("Keep private")
  end_session(tab)
}

// The words on offer, with a star before each that's picked.
pub fn offered(tab: BrowserTab) -> Text {
  tab.texts(css(".word"))
    .map(it => if tab.is_checked("Pick {it}") { "*{it}" } else { it })
    .join(" ")
}

// Goes to Tables, and reads each verb's cells, row by row.
pub fn cells(tab: BrowserTab) -> List<Text> {
  tab.click("Tables")
  tab.texts(css(".entry"))
}

// The text of each file of one download.
pub data Download { tables: Text, agenda: Text, answers: Text, notebook: Text }

// Goes to Export, and downloads the four files as they are now.
pub fn download_all(tab: BrowserTab) -> Download {
  tab.click("Export")
  wait(1s)  // The browser drops a download that comes too soon after ten others.
  Download {
    tables: download(tab, :tables),
    agenda: download(tab, :agenda),
    answers: download(tab, :answers),
    notebook: download(tab, :notebook),
  }
}

// Export has to be on the screen.
pub fn download(tab: BrowserTab, format: Format) -> Text {
  count = tab.downloads().size
  tab.click("Download {format.title}")
  [file] = tab.downloads()[count..] else panic("a click downloads one file")
  file.text()
}

pub fn Download.having(self, text: Str) -> List<Format> {
  Format.all.filter(format => match format {
    :tables => @tables.contains(text)
    :agenda => @agenda.contains(text)
    :answers => @answers.contains(text)
    :notebook => @notebook.contains(text)
  })
}

pub fn Download.contains(self, text: Str) -> Bool { not @having(text).is_empty() }

// What the CSV has under that heading, for each answer.
pub fn Download.column(self, heading: Str) -> List<Text> {
  rows = csv.rows(@answers, ',')
  position = rows[0].find(heading) else panic("the CSV has that heading")
  rows[1..].map(row => row[position])
}

// The same for several headings, with a bar between an answer's cells.
pub fn Download.columns(self, headings: [Str]) -> List<Text> {
  columns = headings.map(heading => @column(heading))
  List.filled_by(columns[0].size, row => columns.map(cells => cells[row]).join("|"))
}

pub fn saved(tab: BrowserTab) -> Notebook {
  file = tab.stored_file("notebooks/test") else panic("the notebook isn't saved")
  json.decode<Notebook>(file.body)
}
