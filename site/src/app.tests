import test_tabs { css, open_tab }
import ./keeping { FakeKeeping, Keeping }
import ./rules/cell { Cell }
import ./steps { answer, begin, cells, download, end_session, offered, waiting }

with test_tabs, Keeping = FakeKeeping {}

test "README.md's first session runs as it says, whichever question comes first" {
  tab = open_tab("/")
  var firsts = Set<Cell>()
  for _ in 0..4 {
    tab.visit("/")
    tab.click("Start a notebook")
    tab.type("Language", "Quechua")
    tab.click("Create")
    expect tab.has_text(css(".plan-size"), "4 verbs × 7 persons × 3 tenses = 84 forms")
    tab.type("The verb is usually", "the last word")
    tab.click("On to the interview →")
    tab.click("Begin the session")
    first = waiting(tab)
    firsts.add(first)
    tab.type("Answer", "Qayna purirqani.")
    expect offered(tab) == "Qayna *purirqani"
    tab.press("enter")
    expect waiting(tab) != first
    end_session(tab)

    expect cells(tab).filter(it => it != "—") == ["purirqani"]
    tab.click(css(".entry", text: "purirqani"))
    expect tab.texts(css(".details h2")) == [first.label()]
    tab.click("Done")
    tab.click("Export")
    tables = download(tab, :tables)
    expect tab.downloads().last()?.name == "quechua-tables.html"
    expect tables.contains("<td><p><i>purirqani</i></p>")
    expect tables.contains("Qayna <b>purirqani</b>.</i> ({first.label()})")
    expect tables.split_text(". Not yet answered.</small></li>").list().size - 1 == 83
  }

  expect firsts.size > 1
}

test "a new notebook needs a language, and is still there after a reload" {
  tab = open_tab("/")
  tab.click("Start a notebook")
  tab.type("Language", " ")
  expect tab.is_disabled("Create")
  tab.type("Language", "Aymara")
  tab.type("Speaker’s name, if they agree", "Elena")
  tab.click("Create")
  tab.reload()
  expect tab.texts(css("h1")) == ["Aymara with Elena"]
  tab.click("← All notebooks")
  expect tab.texts(css(".shelf hgroup p")) == ["0 of 84 forms"]
}

// Of the 82 turns, one was declined and two were rechecks. The declined verb has 21 of 126 forms.
test "the example's progress is counted and drawn, and opening it twice makes one" {
  tab = open_tab("/")
  for _ in 0..2 {
    tab.click("Try the Quechua example")
    tab.click("← All notebooks")
  }

  expect tab.texts(css(".shelf hgroup p")) == ["79 of 105 forms"]
  expect [".woven", ".bare", ".cut"].map(kind => tab.count(css(kind))) == [79, 26, 21]
}

test "trying the example again doesn't start it over" {
  tab = open_tab("/")
  tab.click("Try the Quechua example")
  begin(tab)
  answer(tab, "purini")
  tab.visit("/")
  tab.click("Try the Quechua example")
  expect tab.texts(css(".tally")) == ["1 answer this session"]
}

test "two notebooks for one language are both kept, and erasing one leaves the other" {
  tab = open_tab("/")
  for speaker in ["Elena", "Juan"] {
    tab.visit("/")
    tab.click("Start a notebook")
    tab.type("Language", "Aymara")
    tab.type("Speaker’s name, if they agree", speaker)
    tab.click("Create")
  }

  tab.click("Erase this notebook")
  tab.click("Erase it")
  tab.reload()
  expect tab.texts(css(".shelf h3")) == ["Aymara with Elena"]
}

test "a link to a notebook that isn't here says so" {
  expect open_tab("/?notebook=gone").is_visible("That notebook isn’t in this browser.")
}

test "every screen fits a phone" {
  set_time_limit(120s)
  tab = open_tab("/")
  tab.resize(360, 740)
  for step in [
    "Try the Quechua example",
    "Tables",
    "Plan",
    "Export",
    "Sessions",
    "Begin the session",
  ] {
    expect not tab.overflows_horizontally(css("html"))
    tab.click(step)
  }

  expect not tab.overflows_horizontally(css("html"))
}

test "pressing things at random never breaks the page" {
  set_time_limit(120s)
  first = each("Tables", "Plan", "Begin the session")
  tab = open_tab("/")
  tab.click("Try the Quechua example")
  tab.click(first)
  tab.run_random_steps(80)
}
