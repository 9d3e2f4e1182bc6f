// The speaker's name, while it's marked private.
import test_tabs { BrowserTab, css, open_tab }
import ./keeping { FakeKeeping, Keeping }
import ./rules/cover { Cover }
import ./rules/notebook { Notebook }
import ./rules/samples {
  act, at, me, notebook_with, past_notebook, past_template, picked, said, she, you,
}
import ./rules/starter
import ./steps {
  answer, answer_privately, begin, cells, download, download_all, end_session, hold_session,
  offered, open_file, open_notebook, quechua, saved, waiting,
}

with test_tabs, Keeping = FakeKeeping {}

fn rename(tab: BrowserTab, name: Str) {
  tab.click("Plan")
  tab.type("Speaker", name)
  tab.press("enter")
}

fn toggle_mark(tab: BrowserTab) {
  tab.click("Plan")
  tab.click("Keep the speaker’s name private")
}

fn is_listed(tab: BrowserTab) -> Bool { tab.texts(css(".left-out li")).has("The speaker’s name") }

fn is_warning(tab: BrowserTab) -> Bool {
  tab.count(css(".warning"), showing: "can’t be looked for until you type it under Plan") == 1
}

test "a notebook that's opened from its file warns until the private name is typed again" {
  tab = open_notebook(quechua(), "export")
  file = download(tab, :notebook)
  tab.click("← All notebooks")
  open_file(tab, file)
  hold_session(tab, [("Rosa purirqan", "Rosa laughed")])
  tab.click("Export")
  expect is_warning(tab) and not is_listed(tab)
  expect not tab.screen().contains("Nothing is marked private")

  rename(tab, "Rosa")
  files = download_all(tab)
  expect files.columns(["form", "sentence", "note"]) == ["purirqan|[withheld]|[withheld]"]
  expect is_listed(tab) and not is_warning(tab) and not files.contains("Rosa")
}

test "a name that was never typed, or has no letter, has the warning once its mark is ticked" {
  tab = open_notebook(quechua(each("", "?"), is_private: false), "export")
  expect not is_warning(tab)
  toggle_mark(tab)
  tab.click("Export")
  expect is_warning(tab) and not is_listed(tab)
}

fn expect_names_left_out(tab: BrowserTab) {
  files = download_all(tab)
  expect files.column("note") == ["[withheld]"]
  expect not files.contains("Rosa") and not files.contains("Consultant")
  expect is_listed(tab) and not is_warning(tab)
}

test "a private name stays out when it's changed or cleared, until the mark is lifted" {
  tab = open_notebook(quechua())
  hold_session(tab, [("purini", "Rosa laughed")])
  rename(tab, "Consultant B")
  expect_names_left_out(tab)
  rename(tab, "")
  expect_names_left_out(tab)
  tab.reload()
  expect_names_left_out(tab)

  toggle_mark(tab)
  files = download_all(tab)
  expect files.column("note") == ["Rosa laughed"] and not files.contains("Consultant")
  toggle_mark(tab)
  expect_names_left_out(tab)
}

test "a name that was cleared before the mark was ticked is private too" {
  tab = open_notebook(quechua(is_private: false))
  rename(tab, "")
  expect not download_all(tab).contains("Rosa")
  hold_session(tab, [("purini", "Rosa laughed")])
  toggle_mark(tab)
  expect_names_left_out(tab)
}

test "a private name is found before a suffix, and a private form isn't" {
  tab = open_notebook(quechua())
  answer_privately(tab, "purin")
  hold_session(tab, [
    ("Rosaqa takirqan", "Rosaʼs sister agreed"),
    ("takini", "a rosary"),
    ("rimani", "prosaic"),
    ("llamkʼani", "like purinki"),
  ])
  files = download_all(tab)
  expect files.column("note") == ["[withheld]", "[withheld]", "prosaic", "like purinki"]
  expect files.columns(["form", "sentence"])[0] == "takirqan|[withheld]"
  expect is_listed(tab) and not files.contains("Rosa")

  tab.click("Sessions")
  begin(tab)
  label = waiting(tab).label()
  tab.type("Answer", "Rosawan rimani")
  tab.click("Pick rimani")
  tab.click("Save answer")
  end_session(tab)
  expect download_all(tab).columns(["form", "sentence"])[4] == "Rosawan rimani|Rosawan rimani"
  expect tab.texts(css(".mentions li")) == ["“Rosa” is in the answer for {label}."]
  expect not is_listed(tab)
}

test "a name is found by each long word at a word's start, or else whole, with its accents" {
  (name, withheld, exported) = each(
    ("Tʼika", "ika", "tika"),
    ("Tʼika", "ikaqa", "Tʻika"),
    ("María", "Maríaqa", "Maria"),
    ("Li Na", "li na laughed", "Na laughed"),
    ("王小明", "王小明笑了", "是王小明"),
  )
  tab = open_notebook(quechua(name))
  hold_session(tab, [("purini", withheld), ("purini", exported)])
  expect download_all(tab).column("note") == ["[withheld]", exported]
}

test "a name that's in many forms is pointed out in one line, with the first five" {
  cover = Cover { language: "Quechua", speaker: "Tʼika", is_speaker_private: true }
  tab = open_notebook(Notebook(cover, starter.quechua_plan()))
  hold_session(tab, List.filled(7, ("Tʼikawan rimani", "")))
  tab.click("Export")
  places = saved(tab).record.answers[..5].map(it => "the answer for {it.cell.label()}")
  expect tab.texts(css(".mentions li")) == ["“Tʼika” is in {places.join("; ")}; and 2 more."]
  expect not is_listed(tab)
}

fn with_name_in_note() -> Notebook {
  var notebook = past_notebook([
    said(at("sing", me, "past"), "takirqani", note: "ROSA laughed"),
    said(at("sing", you, "past"), "takirqanki", note: "said prosaically"),
  ])
  act(edit notebook, :edit_cover(:is_speaker_private(true)))
  notebook
}

test "a private name in a note is in no file, and the answer's form still is" {
  files = download_all(open_notebook(with_name_in_note()))
  expect files.contains("takirqani")
    and not files.contains("ROSA")
    and not files.contains("laughed")
}

test "just the note that has the name is withheld, and lifting the mark brings it back" {
  tab = open_notebook(with_name_in_note())
  files = download_all(tab)
  for text in ["takirqani", "takirqanki", "[withheld]", "said prosaically"] {
    expect files.having(text) == [:tables, :answers, :notebook]
  }

  expect files.columns(["question", "form", "note"])
    == ["Q|takirqani|[withheld]", "Q|takirqanki|said prosaically"]
  expect tab.texts(css(".withheld li")) == ["The note for sing, 1SG, past"]
  expect tab.count(css(".mentions")) == 0

  tab.click("Tables")
  tab.click(css(".entry", showing: "takirqani"))
  expect tab.is_visible("ROSA laughed")
  tab.click("Done")
  tab.click("Plan")
  tab.click("Keep the speaker’s name private")
  expect download_all(tab).having("ROSA laughed") == [:tables, :answers, :notebook]
  expect tab.count(css(".withheld")) == 0
}

fn set_template(tab: BrowserTab, template: Str) {
  tab.click("Plan")
  tab.click("Questions for past")
  tab.type("Templates", template)
  tab.click("Save")
}

test "a name in a template isn't listed as left out until that's reworded" {
  tab = open_notebook(past_notebook(), "plan")
  tab.click("Keep the speaker’s name private")
  set_template(tab, `Rosa, how would you say “{person} {verb}”?`)
  tab.click("Sessions")
  begin(tab)
  answer(tab, "purirqani")
  end_session(tab)
  expect download_all(tab).columns(["question", "form", "note"]) == ["[withheld]|purirqani|"]
  expect tab.texts(css(".mentions li")) == ["“Rosa” is in the plan."]
  expect tab.texts(css(".left-out li")).is_empty()
  expect not tab.screen().contains("Nothing is marked private")

  set_template(tab, past_template)
  expect not download_all(tab).contains("Rosa")
  expect tab.count(css(".mentions")) == 0
  expect tab.texts(css(".left-out li")) == ["The speaker’s name"]
}

test "a private name that's in a note is withheld, and the page says so" {
  var notebook = notebook_with(["walk"], [said(at("walk"), "purini", note: "Rosa’s aunt says so.")])
  act(edit notebook, :edit_cover(:is_speaker_private(true)))
  tab = open_notebook(notebook, "export")
  expect tab.texts(css(".withheld li")) == ["The note for walk, 1SG, present"]
  expect not download_all(tab).contains("Rosa")
}

test "a private verb and a private name are in no file" {
  tab = open_tab("/")
  tab.click("Try the Quechua example")
  tab.click("Plan")
  tab.click("Keep the speaker’s name private")
  files = download_all(tab)
  expect tab.texts(css(".left-out li")) == ["The speaker’s name", "Everything about ‘dream’"]
  expect files.contains("takirani") and files.contains("takirqani")
  for secret in ["dream", "musqu", "Rosa"] { expect not files.contains(secret) }
}

test "a private name in a sentence is withheld, and only pointed out once it's picked" {
  var notebook = past_notebook([picked(at("sing", she, "past"), "Rosa qayna *takirqan")])
  act(edit notebook, :edit_cover(:is_speaker_private(true)))
  tab = open_notebook(notebook)
  files = download_all(tab)
  expect not files.contains("Rosa") and not files.contains("qayna")
  expect files.columns(["form", "sentence"]) == ["takirqan|[withheld]"]
  expect tab.texts(css(".withheld li")) == ["The sentence for sing, 3SG, past"]
  expect tab.texts(css(".left-out li")) == ["The speaker’s name"]
  expect tab.count(css(".mentions")) == 0

  phone = open_tab("/", browser: "phone")
  open_file(phone, files.notebook)
  expect cells(phone)[5] == "takirqan"
  phone.click(css(".entry", showing: "takirqan"))
  expect phone.texts(css(".given .form")) == ["takirqan"] and offered(phone) == ""

  tab.click("Tables")
  tab.click(css(".entry", showing: "takirqan"))
  expect offered(tab) == "Rosa qayna *takirqan"
  tab.click("Pick Rosa")
  tab.click("Done")
  repicked = download_all(tab)
  expect not repicked.contains("qayna")
  expect repicked.columns(["form", "sentence"]) == ["Rosa takirqan|[withheld]"]
  expect tab.texts(css(".mentions li")) == ["“Rosa” is in the answer for sing, 3SG, past."]
  expect tab.texts(css(".left-out li")).is_empty()
}
