// Opening a notebook from its file, and one that an older version of the page wrote.
import test_tabs { css, open_tab }
import ./keeping { FakeKeeping, Keeping }
import ./rules/samples { act, at, made_up, notebook_with, said }
import ./steps {
  answer_the_rest, begin, cells, download, download_all, open_file, open_notebook, saved,
}

with test_tabs, Keeping = FakeKeeping {}

test "a notebook file opens on another device, where what was declined still isn't asked" {
  var notebook = notebook_with(["walk", "die"], [said(at("walk"), made_up(at("walk")))])
  act(edit notebook, :decline(:verb("die")))
  tab = open_notebook(notebook, "export")
  file = download(tab, :notebook)

  phone = open_tab("/", browser: "phone")
  open_file(phone, file)
  expect phone.texts(css(".stats dd")) == ["1", "0", "5", "6"]
  begin(phone)
  asked = answer_the_rest(phone)
  expect asked.size == 5 and asked.all(it => it.verb == "walk")
}

test "opening a notebook's own file leaves that notebook, and its private answers, alone" {
  var notebook = notebook_with(["walk"], [said(at("walk"), "hush")])
  act(edit notebook, :set_private(:form(at("walk")), true))
  tab = open_notebook(notebook, "export")
  file = download(tab, :notebook)
  tab.click("← All notebooks")
  open_file(tab, file)
  tab.click("← All notebooks")
  expect tab.count(css(".shelf li")) == 2 and saved(tab) == notebook
}

test "a file that isn't a notebook is turned down" {
  tab = open_tab("/")
  open_file(tab, [255, 0, 1])
  expect tab.is_visible("That isn’t a notebook file from this page.")
  expect tab.count(css(".shelf li")) == 0
}

// This is what the page wrote before answers had picks.
const old_notebook: Text = [
  `{"cover":{"language":"Quechua","speaker":"Rosa Quispe","is_speaker_private":false,"letters":""},`,
  `"plan":{"verbs":[{"meaning":"walk","wordings":[]},{"meaning":"sing","wordings":[]}],"pronouns":[`,
  `{"subject":{"person":"first","number":"singular","kind":""},"words":"I"},`,
  `{"subject":{"person":"second","number":"singular","kind":""},"words":"you"},`,
  `{"subject":{"person":"third","number":"singular","kind":""},"words":"she"}],`,
  `"tenses":[{"name":"past","templates":["How would you say “Yesterday {person} {verb}”?"]}]},`,
  `"record":{"answers":[{"cell":{"verb":"sing",`,
  `"subject":{"person":"second","number":"singular","kind":""},"tense":"past"},`,
  `"question":"Q","session":1,"form":"qayna takirqanki","note":"","is_unsure":false,"is_slip":false}],`,
  `"declined":[],"private":[]},"sessions":["2027-01-05T15:00:00.000Z"]}`,
].join("")

test "an old notebook opens with nothing picked, and then keeps its picks, in its file too" {
  is_file = each(false, true)
  tab = open_tab("/")
  if is_file {
    open_file(tab, old_notebook.bytes)
  } else {
    tab.store_file("notebooks/test", old_notebook.bytes)
    tab.visit("/?notebook=test")
  }

  expect cells(tab)[4] == "qayna takirqanki"
  tab.click(css(".entry", showing: "takirqanki"))
  tab.click("Pick takirqanki")
  tab.click("Done")
  expect cells(tab)[4] == "takirqanki"
  tab.click("Plan")
  expect tab.value("The verb is usually") == "whole_answer"
  tab.type("The verb is usually", "the last word")
  tab.reload()
  file = download_all(tab).notebook

  phone = open_tab("/", browser: "phone")
  open_file(phone, file.replace("qayna takirqanki", "qayna").bytes)
  expect phone.is_visible("That isn’t a notebook file from this page.")
  open_file(phone, file.bytes)
  for either in [tab, phone] {
    expect cells(either)[4] == "takirqanki"
    either.click("Plan")
    expect either.value("The verb is usually") == "last_word"
  }
}

test "an old notebook knows its present name, and remembers it from then on" {
  tab = open_tab("/")
  tab.store_file("notebooks/test", old_notebook.bytes)
  tab.visit("/?notebook=test&view=plan")
  tab.type("Speaker", "Elena")
  tab.press("enter")
  expect saved(tab).cover.names() == ["Elena", "Rosa Quispe"]
}
