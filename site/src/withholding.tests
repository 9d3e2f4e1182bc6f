import test_tabs { BrowserTab, css }
import ./keeping { FakeKeeping, Keeping }
import ./rules/notebook { Notebook }
import ./rules/samples { at, me, past_notebook, past_template, picked, said, you }
import ./steps {
  answer, answer_privately, begin, download_all, end_session, hold_session, open_notebook, quechua,
}

with test_tabs, Keeping = FakeKeeping {}

fn with_name_in_note() -> Notebook {
  var notebook = past_notebook([
    said(at("sing", me, "past"), "takirqani", note: "ROSA laughed"),
    said(at("sing", you, "past"), "takirqanki", note: "said prosaically"),
  ])
  notebook.edit_cover(:is_speaker_private(true))
  notebook
}

test "a private name in a note is in no file, and the answer's form still is" {
  files = download_all(open_notebook(with_name_in_note()))
  expect files.contains("takirqani")
    and not files.contains("ROSA")
    and not files.contains("laughed")
}

test "just the note that has the name is withheld, and lifting the mark brings it back" {
  tab = open_notebook(with_name_in_note())
  files = download_all(tab)
  for text in ["takirqani", "takirqanki", "[withheld]", "said prosaically"] {
    expect files.having(text) == [:tables, :answers, :notebook]
  }

  expect files.columns(["question", "form", "note"])
    == ["Q|takirqani|[withheld]", "Q|takirqanki|said prosaically"]
  expect tab.texts(css(".withheld li")) == ["The note for sing, 1SG, past"]
  expect tab.count(css(".mentions")) == 0

  tab.click("Tables")
  tab.click(css(".entry", showing: "takirqani"))
  expect tab.is_visible("ROSA laughed")
  tab.click("Done")
  tab.click("Plan")
  tab.click("Keep the speaker’s name private")
  expect download_all(tab).having("ROSA laughed") == [:tables, :answers, :notebook]
  expect tab.count(css(".withheld")) == 0
}

test "a note that quotes a private answer is withheld, and its question isn't" {
  var notebook = past_notebook([
    said(at("walk", me, "past"), "purirqani", note: "purirqani, twice"),
    said(at("sing", me, "past"), "takirqani", note: "ends like purirqani"),
  ])
  notebook.set_private(:form(at("walk", me, "past")), true)
  tab = open_notebook(notebook)
  files = download_all(tab)
  expect not files.contains("purirqani")
  expect files.columns(["question", "form", "note"]) == ["Q|takirqani|[withheld]"]
  expect tab.texts(css(".withheld li")) == ["The note for sing, 1SG, past"]
}

test "a private form's sentence stays out, and so does another sentence that has its form" {
  var notebook = past_notebook([
    picked(at("walk", me, "past"), "qayna wasiman *purirqani"),
    picked(at("sing", me, "past"), "qayna *takirqani", note: "ends like purirqani"),
    picked(at("sing", you, "past"), "ñuqa purirqani, qam *takirqanki"),
  ])
  notebook.set_private(:form(at("walk", me, "past")), true)
  tab = open_notebook(notebook)
  files = download_all(tab)
  expect not files.contains("purirqani") and not files.contains("wasiman")
  expect files.columns(["question", "form", "note"]) == ["Q|takirqani|[withheld]", "Q|takirqanki|"]
  expect files.columns(["form", "sentence"])
    == ["takirqani|qayna takirqani", "takirqanki|[withheld]"]
  expect files.contains("<li>[withheld] (sing, 2SG, past)</li>")
  expect tab.texts(css(".withheld li"))
    == ["The note for sing, 1SG, past", "The sentence for sing, 2SG, past"]
  expect tab.count(css(".mentions")) == 0
}

fn set_template(tab: BrowserTab, template: Str) {
  tab.click("Plan")
  tab.click("Questions for past")
  tab.type("Templates", template)
  tab.click("Save")
}

test "a name in a template isn't listed as left out until that's reworded" {
  tab = open_notebook(past_notebook(), "plan")
  tab.click("Keep the speaker’s name private")
  set_template(tab, `Rosa, how would you say “{person} {verb}”?`)
  tab.click("Sessions")
  begin(tab)
  answer(tab, "purirqani")
  end_session(tab)
  expect download_all(tab).columns(["question", "form", "note"]) == ["[withheld]|purirqani|"]
  expect tab.texts(css(".mentions li")) == ["“Rosa” is in the plan."]
  expect tab.texts(css(".left-out li")).is_empty()
  expect not tab.screen().contains("Nothing is marked private")

  set_template(tab, past_template)
  expect not download_all(tab).contains("Rosa")
  expect tab.count(css(".mentions")) == 0
  expect tab.texts(css(".left-out li")) == ["The speaker’s name"]
}

test "a private word is found with any of İ, I, ı and i" {
  tab = open_notebook(quechua("İpek Işık"))
  answer_privately(tab, "içtim")
  hold_session(tab, [
    ("İçtim ve yürüdüm.", ""),
    ("geldim", "IŞIK laughed"),
    ("geldin", "ışık laughed"),
    ("geldi", "ipek laughed"),
    ("geldik", "İPEK laughed"),
  ])
  files = download_all(tab)
  expect files.column("note") == ["", "[withheld]", "[withheld]", "[withheld]", "[withheld]"]
  expect files.columns(["form", "sentence"])[0] == "yürüdüm|[withheld]"
}

test "a private word is found with any apostrophe" {
  tab = open_notebook(quechua(each("T'ika", "Tʼika")))
  answer_privately(tab, "llamkʼani")
  notes = ["Tʼika laughed", "T’ika laughed", "T'ika laughed", "like llamk'ani", "like 'llamkʼani'"]
  hold_session(tab, notes.map(note => ("purini", note)))
  expect download_all(tab).column("note") == List.filled(5, Text("[withheld]"))
}

test "outside that search, two answers that differ in an apostrophe or an i still differ" {
  (first, second) = each(("llamkʼanki", "llamk'anki"), ("ılık", "ilik"))
  cell = at("walk", you, "past")
  tab = open_notebook(past_notebook([said(cell, first), said(cell, second)]), "tables")
  expect tab.texts(css(".entry .form")) == [first, second]
  expect download_all(tab).agenda.contains("walk, 2SG, past. Two answers differ.")
}

test "an apostrophe ends a word, and a private one alone is found in any text that has one" {
  (private, withheld, exported) =
    each(("ani", "like llamkʼani", "like rimani"), ("ʼ", "Juan’s", "Juan"))
  tab = open_notebook(quechua(is_private: false))
  answer_privately(tab, private)
  hold_session(tab, [("purini", withheld), ("purini", exported)])
  expect download_all(tab).column("note") == ["[withheld]", exported]
}
