import test_tabs { BrowserTab, css }
import ./keeping { FakeKeeping, Keeping }
import ./rules/notebook { Cover, Notebook }
import ./rules/starter
import ./steps {
  answer_privately, begin, download, download_all, end_session, hold_session, open_file,
  open_notebook, quechua, saved, waiting,
}

with test_tabs, Keeping = FakeKeeping {}

fn rename(tab: BrowserTab, name: Str) {
  tab.click("Plan")
  tab.type("Speaker", name)
  tab.press("enter")
}

fn toggle_mark(tab: BrowserTab) {
  tab.click("Plan")
  tab.click("Keep the speaker’s name private")
}

fn is_listed(tab: BrowserTab) -> Bool { tab.texts(css(".left-out li")).has("The speaker’s name") }

fn is_warning(tab: BrowserTab) -> Bool {
  tab.count(css(".warning"), showing: "can’t be looked for until you type it under Plan") == 1
}

test "a notebook that's opened from its file warns until the private name is typed again" {
  tab = open_notebook(quechua(), "export")
  file = download(tab, :notebook)
  tab.click("← All notebooks")
  open_file(tab, file)
  hold_session(tab, [("Rosa purirqan", "Rosa laughed")])
  tab.click("Export")
  expect is_warning(tab) and not is_listed(tab)
  expect not tab.screen().contains("Nothing is marked private")

  rename(tab, "Rosa")
  files = download_all(tab)
  expect files.columns(["form", "sentence", "note"]) == ["purirqan|[withheld]|[withheld]"]
  expect is_listed(tab) and not is_warning(tab) and not files.contains("Rosa")
}

test "a name that was never typed, or has no letter, has the warning once its mark is ticked" {
  tab = open_notebook(quechua(each("", "?"), is_private: false), "export")
  expect not is_warning(tab)
  toggle_mark(tab)
  tab.click("Export")
  expect is_warning(tab) and not is_listed(tab)
}

fn expect_names_left_out(tab: BrowserTab) {
  files = download_all(tab)
  expect files.column("note") == ["[withheld]"]
  expect not files.contains("Rosa") and not files.contains("Consultant")
  expect is_listed(tab) and not is_warning(tab)
}

test "a private name stays out when it's changed or cleared, until the mark is lifted" {
  tab = open_notebook(quechua())
  hold_session(tab, [("purini", "Rosa laughed")])
  rename(tab, "Consultant B")
  expect_names_left_out(tab)
  rename(tab, "")
  expect_names_left_out(tab)
  tab.reload()
  expect_names_left_out(tab)

  toggle_mark(tab)
  files = download_all(tab)
  expect files.column("note") == ["Rosa laughed"] and not files.contains("Consultant")
  toggle_mark(tab)
  expect_names_left_out(tab)
}

test "a name that was cleared before the mark was ticked is private too" {
  tab = open_notebook(quechua(is_private: false))
  rename(tab, "")
  expect not download_all(tab).contains("Rosa")
  hold_session(tab, [("purini", "Rosa laughed")])
  toggle_mark(tab)
  expect_names_left_out(tab)
}

test "a private name is found before a suffix, and a private form isn't" {
  tab = open_notebook(quechua())
  answer_privately(tab, "purin")
  hold_session(tab, [
    ("Rosaqa takirqan", "Rosaʼs sister agreed"),
    ("takini", "a rosary"),
    ("rimani", "prosaic"),
    ("llamkʼani", "like purinki"),
  ])
  files = download_all(tab)
  expect files.column("note") == ["[withheld]", "[withheld]", "prosaic", "like purinki"]
  expect files.columns(["form", "sentence"])[0] == "takirqan|[withheld]"
  expect is_listed(tab) and not files.contains("Rosa")

  tab.click("Sessions")
  begin(tab)
  label = waiting(tab).label()
  tab.type("Answer", "Rosawan rimani")
  tab.click("Pick rimani")
  tab.click("Save answer")
  end_session(tab)
  expect download_all(tab).columns(["form", "sentence"])[4] == "Rosawan rimani|Rosawan rimani"
  expect tab.texts(css(".mentions li")) == ["“Rosa” is in the answer for {label}."]
  expect not is_listed(tab)
}

test "a name is found by each long word at a word's start, or else whole, with its accents" {
  (name, withheld, exported) = each(
    ("Tʼika", "ika", "tika"),
    ("Tʼika", "ikaqa", "Tʻika"),
    ("María", "Maríaqa", "Maria"),
    ("Li Na", "li na laughed", "Na laughed"),
    ("王小明", "王小明笑了", "是王小明"),
  )
  tab = open_notebook(quechua(name))
  hold_session(tab, [("purini", withheld), ("purini", exported)])
  expect download_all(tab).column("note") == ["[withheld]", exported]
}

test "a name that's in many forms is pointed out in one line, with the first five" {
  cover = Cover { language: "Quechua", speaker: "Tʼika", is_speaker_private: true }
  tab = open_notebook(Notebook(cover, starter.quechua_plan()))
  hold_session(tab, List.filled(7, ("Tʼikawan rimani", "")))
  tab.click("Export")
  places = saved(tab).record.answers[..5].map(it => "the answer for {it.cell.label()}")
  expect tab.texts(css(".mentions li")) == ["“Tʼika” is in {places.join("; ")}; and 2 more."]
  expect not is_listed(tab)
}
