// What the downloaded files have of an answer.
import test_tabs { css }
import ./keeping { FakeKeeping, Keeping }
import ./rules/samples { notebook_with }
import ./steps {
  answer, download_all, end_session, hold_session, in_session, open_notebook, quechua, saved,
}

with test_tabs, Keeping = FakeKeeping {}

test "an answer and its note are saved, shown and exported just as they were typed" {
  // The accents are separate characters, which tidying would join to their letters.
  (form, note) = (" N\u{303}awi  ʼa ", "said  e\u{301}asily ")
  tab = in_session(notebook_with(["walk"], []))
  question = tab.texts(css("h1"))[0]
  tab.type("Note", note)
  answer(tab, form)
  tab.reload()
  end_session(tab)
  expect saved(tab).record.answers.map(it => (it.question, it.session, it.typed, it.note))
    == [(question, 2, form, note)]

  tab.click("Tables")
  expect tab.texts(css(".entry .form")) == ["N\u{303}awi ʼa"]
  files = download_all(tab)
  for text in [form, note] { expect files.having(text) == [:tables, :answers, :notebook] }
}

test "the CSV guards a sign after a comma or a semicolon, and the other files leave it as typed" {
  tab = open_notebook(quechua(is_private: false))
  hold_session(tab, [("arí,=mi purini", "a,-ni;+x")])
  files = download_all(tab)
  expect files.columns(["form", "sentence", "note"]) == ["purini|arí,'=mi purini|a,'-ni;'+x"]
  expect files.tables.contains("arí,=mi <b>purini</b>") and files.tables.contains("a,-ni;+x")
  expect files.notebook.contains(`"arí,=mi purini"`) and files.notebook.contains(`"a,-ni;+x"`)
}
