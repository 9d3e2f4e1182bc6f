import test_tabs { BrowserTab, css }
import ./keeping { FakeKeeping, Keeping }
import ./steps {
  csv_sentences, exported_notes, hold_session, latest_files, open_file, open_notebook, quechua,
}

with test_tabs, Keeping = FakeKeeping {}

fn rename(tab: BrowserTab, name: Str) {
  tab.click("Plan")
  tab.type("Speaker", name)
  tab.press("enter")
}

fn toggle_mark(tab: BrowserTab) {
  tab.click("Plan")
  tab.click("Keep the speaker’s name private")
}

fn is_listed(tab: BrowserTab) -> Bool { tab.texts(css(".left-out li")).has("The speaker’s name") }

fn is_warning(tab: BrowserTab) -> Bool {
  tab.count(css(".warning"), showing: "can’t be looked for until you type it under Plan") == 1
}

test "a notebook that's opened from its file warns until the private name is typed again" {
  tab = open_notebook(quechua(), "export")
  tab.click("Download Notebook file")
  tab.click("← All notebooks")
  open_file(tab, tab.downloads()[0].body)
  hold_session(tab, [("Rosa purirqan", "Rosa laughed")])
  tab.click("Export")
  expect is_warning(tab) and not is_listed(tab)
  expect not tab.screen().contains("Nothing is marked private")

  rename(tab, "Rosa")
  expect exported_notes(tab) == ["[withheld]"]
  expect csv_sentences(tab) == [("purirqan", "[withheld]")]
  expect is_listed(tab) and not is_warning(tab) and not latest_files(tab).contains("Rosa")
}

test "a name that was never typed, or has no letter, has the warning once its mark is ticked" {
  tab = open_notebook(quechua(each("", "?"), is_private: false), "export")
  expect not is_warning(tab)
  toggle_mark(tab)
  tab.click("Export")
  expect is_warning(tab) and not is_listed(tab)
}

fn expect_names_left_out(tab: BrowserTab) {
  expect exported_notes(tab) == ["[withheld]"]
  files = latest_files(tab)
  expect not files.contains("Rosa") and not files.contains("Consultant")
  expect is_listed(tab) and not is_warning(tab)
}

test "a private name stays out when it's changed or cleared, until the mark is lifted" {
  tab = open_notebook(quechua())
  hold_session(tab, [("purini", "Rosa laughed")])
  rename(tab, "Consultant B")
  expect_names_left_out(tab)
  rename(tab, "")
  expect_names_left_out(tab)
  tab.reload()
  expect_names_left_out(tab)

  toggle_mark(tab)
  expect exported_notes(tab) == ["Rosa laughed"]
  expect not latest_files(tab).contains("Consultant")
  toggle_mark(tab)
  expect_names_left_out(tab)
}

test "a name that was cleared before the mark was ticked is private too" {
  tab = open_notebook(quechua(is_private: false))
  rename(tab, "")
  expect not latest_files(tab).contains("Rosa")
  hold_session(tab, [("purini", "Rosa laughed")])
  toggle_mark(tab)
  expect_names_left_out(tab)
}
