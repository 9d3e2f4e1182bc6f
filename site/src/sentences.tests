import test_tabs { BrowserTab, css, open_blank_tab, open_tab }
import ./keeping { FakeKeeping, Keeping }
import ./rules/cell { Cell }
import ./rules/cover { Cover }
import ./rules/example { in_a_sentence, regular }
import ./rules/notebook { Notebook }
import ./rules/record { Answer }
import ./rules/samples { at, me, past_notebook, picked, you }
import ./rules/starter
import ./steps {
  answer, asking, begin, by_last_word, cells, download_all, end_session, in_session, offered,
  open_notebook, saved, small_notebook, waiting,
}

with test_tabs, Keeping = FakeKeeping {}

fn skip_to(tab: BrowserTab, cell: Cell) {
  while waiting(tab) != cell { tab.click("Skip for today") }
}

test "one Enter saves a sentence, and just its verb goes in the tables" {
  tab = in_session(small_notebook())
  skip_to(tab, at("walk", me, "past"))
  tab.type("Answer", "Qayna ñuqa purirqani.")
  expect offered(tab) == "Qayna ñuqa *purirqani"
  tab.press("enter")
  end_session(tab)
  expect cells(tab)[0] == "purirqani"

  files = download_all(tab)
  expect files.columns(["form", "sentence"]) == ["purirqani|Qayna ñuqa purirqani."]
  expect files.tables.contains("<td><p><i>purirqani</i></p>")
  expect files.tables.contains("Qayna ñuqa <b>purirqani</b>.</i> (walk, 1SG, past)")
  expect ["Qayna", "ñuqa", "purirqani"].all(word => not files.agenda.contains(word))

  tab.click("Plan")
  tab.type("The verb is usually", "the first word")
  expect cells(tab)[0] == "purirqani"
  tab.click("Sessions")
  begin(tab)
  skip_to(tab, at("sing", you, "past"))
  answer(tab, "Takirqanki qayna")
  end_session(tab)
  expect cells(tab) == ["purirqani", "—", "—", "—", "Takirqanki", "—"]
}

// `type` would start the field over, and so change its number of words.
fn press_all(tab: BrowserTab, keys: [Str]) {
  for name in keys { tab.press(name) }
}

fn pick_takiq_by_keyboard() -> BrowserTab {
  tab = in_session(small_notebook())
  skip_to(tab, at("sing", me, "past"))
  tab.type("Answer", "takiq  ñuqa karqani")
  press_all(tab, ["tab", "space"])
  expect offered(tab) == "*takiq ñuqa *karqani"
  tab
}

test "words that are apart can be picked by keyboard, and stay so through a correction" {
  tab = pick_takiq_by_keyboard()
  press_all(tab, ["shift+tab", "end"])
  for _ in "uqa karqani".chars { tab.press("left") }
  press_all(tab, ["backspace", "n"])
  expect offered(tab) == "*takiq nuqa *karqani"
  tab.press("enter")
  end_session(tab)
  expect download_all(tab).columns(["form", "sentence"]) == ["takiq karqani|takiq  nuqa karqani"]
}

test "the plan's choice returns when the number of words changes, and stays if that's undone" {
  tab = pick_takiq_by_keyboard()
  press_all(tab, ["shift+tab", "end", "space"])
  expect offered(tab) == "*takiq ñuqa *karqani"
  press_all(tab, ["q", "a", "y", "n", "a"])
  expect offered(tab) == "takiq ñuqa karqani *qayna"
  for _ in "qayna".chars { tab.press("backspace") }
  expect offered(tab) == "takiq ñuqa *karqani"
}

test "Enter saves from a word too, and the next question starts with the plan's choice" {
  key = each("enter", "shift+enter")
  tab = pick_takiq_by_keyboard()
  tab.press(key)
  expect saved(tab).record.answers.map(it => (it.form(), it.is_unsure))
    == [("takiq karqani", key == "shift+enter")]
  if asking(tab) is none {
    end_session(tab)
    begin(tab)
  }

  expect offered(tab) == ""
  tab.type("Answer", "takiq  ñuqa karqani")
  expect offered(tab) == "takiq ñuqa *karqani"
}

test "marks are left off a picked word, and with nothing picked the whole answer is the form" {
  tab = in_session(small_notebook())
  for (typed, words) in [
    ("¿qam llamkʼarqankichu?", "qam *llamkʼarqankichu"),
    ("ñuqa puri: .", "ñuqa *puri:"),
    ("pay “t'aqa-rqan”,", "pay *t'aqa-rqan"),
    ("...", ""),
  ] {
    tab.type("Answer", typed)
    expect offered(tab) == words
    tab.press("enter")
  }

  tab.type("Answer", "qayna purirqani.")
  tab.click("Pick purirqani")
  tab.press("enter")
  end_session(tab)
  files = download_all(tab)
  expect files.column("form")
    == ["llamkʼarqankichu", "puri:", "t'aqa-rqan", "...", "qayna purirqani."]
  expect files.tables.split_text("<li><i dir").list().size - 1 == 3
}

test "at the whole answer, the words are on offer with none picked" {
  tab = in_session(past_notebook())
  tab.type("Answer", "qayna purirqani.")
  expect offered(tab) == "qayna purirqani"
  tab.click("Pick purirqani")
  tab.press("enter")
  expect saved(tab).record.answers.map(it => it.form()) == ["purirqani"]
}

test "on a phone, a long sentence's words wrap, and a tap picks one" {
  set_time_limit(120s)
  tab = open_blank_tab()
  tab.add_touch_screen()
  tab.resize(360, 740)
  tab.visit("/")
  tab.click("Try the Quechua example")
  begin(tab)
  tab.type("Answer", "takiq {"wasiman ".repeat(12)}{"ri".repeat(40)} karqani.")
  tab.tap(css(".word", text: "takiq"))
  expect tab.is_checked("Pick takiq")
  expect not tab.overflows_horizontally(css("html"))
    and not tab.overflows_horizontally(css(".words"))
}

// The reasons that the next session's list gives for walk's 1SG.
fn listed_reasons(tab: BrowserTab) -> List<Text> {
  tab.click("Sessions")
  tab.texts(css("tbody tr"))
    .filter(it => it.contains("walk, 1SG"))
    .map(it => it.cut_text("past ").1 else it)
}

fn repick(tab: BrowserTab, words: [Str]) {
  tab.click("Tables")
  tab.click(css(".entry", showing: "purirqani"))
  for word in words {
    tab.click(css(".given:last-of-type [aria-label='Pick {word}']"))
  }

  expect tab.texts(css(".given .form")) == ["qayna purirqani", "ñuqa qayna purirqani."]
}

test "two sentences with one form confirm it, and the tables and the list follow a new pick" {
  tab = in_session(small_notebook())
  skip_to(tab, at("walk", me, "past"))
  tab.type("Answer", "qayna purirqani")
  tab.press("shift+enter")
  end_session(tab)
  begin(tab)
  while asking(tab) is some(cell) and cell != at("walk", me, "past") {
    answer(tab, in_a_sentence(cell, false))
  }

  expect tab.value("Answer") == "" and offered(tab) == ""
  answer(tab, "ñuqa qayna purirqani.")
  end_session(tab)
  expect cells(tab)[0] == "purirqani Confirmed" and listed_reasons(tab).is_empty()

  repick(tab, ["qayna", "purirqani"])
  expect tab.texts(css(".given mark")) == ["purirqani", "qayna"]
  expect tab.texts(css(".entry"))[0] == "purirqani qayna Recheck"
  tab.click("Done")
  expect listed_reasons(tab) == ["Two answers differ"]

  repick(tab, ["qayna", "purirqani"])
  tab.click("Done")
  expect cells(tab)[0] == "purirqani Confirmed" and listed_reasons(tab).is_empty()
  expect download_all(tab).columns(["form", "sentence"]).filter(it => it.starts_with("purirqani|"))
    == ["purirqani|qayna purirqani", "purirqani|ñuqa qayna purirqani."]
}

test "the words on offer for a recheck don't depend on the earlier answer" {
  earlier = each("*takiq ñuqa karqani", "takiq ñuqa karqani", "pay *takirqan")
  doubted = Answer { ..picked(at("sing", me, "past"), earlier), is_unsure: true }
  tab = in_session(by_last_word(past_notebook([doubted])))
  while asking(tab) is some(cell) and cell != at("sing", me, "past") {
    answer(tab, in_a_sentence(cell, false))
  }

  expect offered(tab) == ""
  tab.type("Answer", "takiq ñuqa karqani")
  expect offered(tab) == "takiq ñuqa *karqani"
}

test "the example's tables have forms, and opening one shows its sentence" {
  tab = open_tab("/")
  tab.click("Try the Quechua example")
  tab.click("Tables")
  tab.click(css(".entry", text: "purinqa"))
  expect tab.texts(css(".given .form")) == ["Paqarin pay purinqa."]
  expect tab.texts(css(".given mark")) == ["purinqa"]
}

test "after a session of sentences, each cell has just its verb, with the stem paler" {
  set_time_limit(120s)
  plan = starter.quechua_plan()
  tab = open_notebook(by_last_word(Notebook(Cover { language: "Quechua" }, plan)))
  begin(tab, 120)
  var asked = 0
  while asking(tab) is some(cell) {
    tab.paste("Answer", in_a_sentence(cell, asked % 2 == 0))
    tab.press("enter")
    asked += 1
  }

  end_session(tab)
  expect asked == 84 and tab.is_visible("Nothing is left to ask.")
  expect cells(tab).sorted() == plan.cells().map(regular).sorted()
  expect tab.texts(css(".shared"))
    == ["puri", "taki", "llamkʼa", "rima"].flat_map(it => List.filled(21, Text(it)))
}
