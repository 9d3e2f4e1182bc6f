import test_tabs { css, open_tab }
import ./keeping { FakeKeeping, Keeping }
import ./rules/samples { at, made_up, notebook_with, said }
import ./steps {
  answer, answer_the_rest, begin, download, download_all, end_session, hold_session, in_session,
  open_file, open_notebook, quechua, saved,
}

with test_tabs, Keeping = FakeKeeping {}

test "a notebook file opens on another device, where what was declined still isn't asked" {
  var notebook = notebook_with(["walk", "die"], [said(at("walk"), made_up(at("walk")))])
  notebook.decline(:verb("die"))
  tab = open_notebook(notebook, "export")
  file = download(tab, :notebook)

  phone = open_tab("/", browser: "phone")
  open_file(phone, file)
  expect phone.texts(css(".stats dd")) == ["1", "0", "5", "6"]
  begin(phone)
  asked = answer_the_rest(phone)
  expect asked.size == 5 and asked.all(it => it.verb == "walk")
}

test "opening a notebook's own file leaves that notebook, and its private answers, alone" {
  var notebook = notebook_with(["walk"], [said(at("walk"), "hush")])
  notebook.set_private(:form(at("walk")), true)
  tab = open_notebook(notebook, "export")
  file = download(tab, :notebook)
  tab.click("← All notebooks")
  open_file(tab, file)
  tab.click("← All notebooks")
  expect tab.count(css(".shelf li")) == 2 and saved(tab) == notebook
}

test "an answer and its note are saved, shown and exported just as they were typed" {
  // The accents are separate characters, which tidying would join to their letters.
  (form, note) = (" N\u{303}awi  ʼa ", "said  e\u{301}asily ")
  tab = in_session(notebook_with(["walk"], []))
  question = tab.texts(css("h1"))[0]
  tab.type("Note", note)
  answer(tab, form)
  tab.reload()
  end_session(tab)
  expect saved(tab).record.answers.map(it => (it.question, it.session, it.typed, it.note))
    == [(question, 2, form, note)]

  tab.click("Tables")
  expect tab.texts(css(".entry .form")) == ["N\u{303}awi ʼa"]
  files = download_all(tab)
  for text in [form, note] { expect files.having(text) == [:tables, :answers, :notebook] }
}

test "a file that isn't a notebook is turned down" {
  tab = open_tab("/")
  open_file(tab, [255, 0, 1])
  expect tab.is_visible("That isn’t a notebook file from this page.")
  expect tab.count(css(".shelf li")) == 0
}

test "the CSV guards a sign after a comma or a semicolon, and the other files leave it as typed" {
  tab = open_notebook(quechua(is_private: false))
  hold_session(tab, [("arí,=mi purini", "a,-ni;+x")])
  files = download_all(tab)
  expect files.columns(["form", "sentence", "note"]) == ["purini|arí,'=mi purini|a,'-ni;'+x"]
  expect files.tables.contains("arí,=mi <b>purini</b>") and files.tables.contains("a,-ni;+x")
  expect files.notebook.contains(`"arí,=mi purini"`) and files.notebook.contains(`"a,-ni;+x"`)
}
