import test_tabs { BrowserTab, css, open_blank_tab }
import ./keeping { FakeKeeping, Keeping }
import ./rules/notebook { Notebook, Occasion }
import ./rules/samples { past_notebook }
import ./steps { answer, asking, begin, csv_sentences, download_all, open_notebook, saved }

with test_tabs, Keeping = FakeKeeping {}

fn by_last_word(take notebook: Notebook) -> Notebook {
  notebook.apply(:edit_plan(:set_verb_place(:last_word)), Occasion { now: Moment.epoch(), seed: 0 })
  notebook
}

fn in_session() -> BrowserTab {
  tab = open_notebook(by_last_word(past_notebook()))
  begin(tab)
  tab
}

fn skip_to(tab: BrowserTab, form: Str) {
  while asking(tab) != form { tab.click("Skip for today") }
}

fn end_session(tab: BrowserTab) {
  if asking(tab) is none { return tab.click("Finish the session") }
  tab.click("End session")
  tab.click("End it")
}

// The words on offer, with a star before each that's picked.
fn offered(tab: BrowserTab) -> Text {
  tab.texts(css(".word"))
    .map(it => if tab.is_checked("Pick {it}") { "*{it}" } else { it })
    .join(" ")
}

// Walk's 1SG, 2SG and 3SG, and then sing's.
fn cells(tab: BrowserTab) -> List<Text> {
  tab.click("Tables")
  tab.texts(css(".entry"))
}

test "one Enter saves a sentence, and just its verb goes in the tables" {
  tab = in_session()
  skip_to(tab, "walk · 1SG · past")
  tab.type("Answer", "Qayna ñuqa purirqani.")
  expect offered(tab) == "Qayna ñuqa *purirqani"
  tab.press("enter")
  end_session(tab)
  expect cells(tab)[0] == "purirqani"

  _ = download_all(tab)
  expect csv_sentences(tab) == [("purirqani", "Qayna ñuqa purirqani.")]
  (tables, list) = (tab.downloads()[0].text(), tab.downloads()[1].text())
  expect tables.contains("<td><i>purirqani</i><br>")
  expect tables.contains("Qayna ñuqa <b>purirqani</b>.</i> (walk, 1SG, past)")
  expect ["Qayna", "ñuqa", "purirqani"].all(word => not list.contains(word))

  tab.click("Plan")
  tab.type("The verb is usually", "the first word")
  expect cells(tab)[0] == "purirqani"
  tab.click("Sessions")
  begin(tab)
  skip_to(tab, "sing · 2SG · past")
  answer(tab, "Takirqanki qayna")
  end_session(tab)
  expect cells(tab) == ["purirqani", "—", "—", "—", "Takirqanki", "—"]
}

// `type` would start the field over, and so change its number of words.
fn press_all(tab: BrowserTab, keys: [Str]) {
  for name in keys { tab.press(name) }
}

fn pick_takiq_by_keyboard() -> BrowserTab {
  tab = in_session()
  skip_to(tab, "sing · 1SG · past")
  tab.type("Answer", "takiq  ñuqa karqani")
  press_all(tab, ["tab", "space"])
  expect offered(tab) == "*takiq ñuqa *karqani"
  tab
}

test "words that are apart can be picked by keyboard, and stay so through a correction" {
  tab = pick_takiq_by_keyboard()
  press_all(tab, ["shift+tab", "end"])
  for _ in "uqa karqani".chars { tab.press("left") }
  press_all(tab, ["backspace", "n"])
  expect offered(tab) == "*takiq nuqa *karqani"
  tab.press("enter")
  end_session(tab)
  _ = download_all(tab)
  expect csv_sentences(tab) == [("takiq karqani", "takiq  nuqa karqani")]
}

test "the plan's choice returns when the number of words changes, and stays if that's undone" {
  tab = pick_takiq_by_keyboard()
  press_all(tab, ["shift+tab", "end", "space"])
  expect offered(tab) == "*takiq ñuqa *karqani"
  press_all(tab, ["q", "a", "y", "n", "a"])
  expect offered(tab) == "takiq ñuqa karqani *qayna"
  for _ in "qayna".chars { tab.press("backspace") }
  expect offered(tab) == "takiq ñuqa *karqani"
}

test "a letter's button that begins a word moves the pick to it" {
  var notebook = by_last_word(past_notebook())
  notebook.edit_cover(:letters("ñ"))
  tab = open_notebook(notebook)
  begin(tab)
  tab.type("Answer", "qayna ")
  tab.click("Insert ñ")
  expect offered(tab) == "qayna *ñ"
}

test "Enter saves from a word too, and the next question starts with the plan's choice" {
  key = each("enter", "shift+enter")
  tab = pick_takiq_by_keyboard()
  tab.press(key)
  expect saved(tab).record.answers.map(it => (it.form(), it.is_unsure))
    == [("takiq karqani", key == "shift+enter")]
  if asking(tab) is none {
    end_session(tab)
    begin(tab)
  }

  expect offered(tab) == ""
  tab.type("Answer", "takiq  ñuqa karqani")
  expect offered(tab) == "takiq ñuqa *karqani"
}

test "marks are left off a picked word, and with nothing picked the whole answer is the form" {
  tab = in_session()
  for (typed, words) in [
    ("¿qam llamkʼarqankichu?", "qam *llamkʼarqankichu"),
    ("ñuqa puri: .", "ñuqa *puri:"),
    ("pay “t'aqa-rqan”,", "pay *t'aqa-rqan"),
    ("...", ""),
  ] {
    tab.type("Answer", typed)
    expect offered(tab) == words
    tab.press("enter")
  }

  tab.type("Answer", "qayna purirqani.")
  tab.click("Pick purirqani")
  tab.press("enter")
  end_session(tab)
  _ = download_all(tab)
  expect csv_sentences(tab).map(it => it.0)
    == ["llamkʼarqankichu", "puri:", "t'aqa-rqan", "...", "qayna purirqani."]
  expect tab.downloads()[0].text().split_text("<li><i dir").list().size - 1 == 3
}

test "at the whole answer, the words are on offer with none picked" {
  tab = open_notebook(past_notebook())
  begin(tab)
  tab.type("Answer", "qayna purirqani.")
  expect offered(tab) == "qayna purirqani"
  tab.click("Pick purirqani")
  tab.press("enter")
  expect saved(tab).record.answers.map(it => it.form()) == ["purirqani"]
}

test "on a phone, a long sentence's words wrap, and a tap picks one" {
  set_time_limit(120s)
  tab = open_blank_tab()
  tab.add_touch_screen()
  tab.resize(360, 740)
  tab.visit("/")
  tab.click("Try the Quechua example")
  begin(tab)
  tab.type("Answer", "takiq {"wasiman ".repeat(12)}{"ri".repeat(40)} karqani.")
  tab.tap(css(".word", text: "takiq"))
  expect tab.is_checked("Pick takiq")
  expect not tab.overflows_horizontally(css("html"))
    and not tab.overflows_horizontally(css(".words"))
}
