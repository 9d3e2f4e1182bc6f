import test_tabs { css, open_tab }
import ./keeping { FakeKeeping, Keeping }
import ./steps { answer, begin }

with test_tabs, Keeping = FakeKeeping {}

test "a new notebook needs a language, and is still there after a reload" {
  tab = open_tab("/")
  tab.click("Start a notebook")
  tab.type("Language", " ")
  expect tab.is_disabled("Create")
  tab.type("Language", "Aymara")
  tab.type("Speaker’s name, if they agree", "Elena")
  tab.click("Create")
  tab.reload()
  expect tab.texts(css("h1")) == ["Aymara with Elena"]
  tab.click("← All notebooks")
  expect tab.texts(css(".shelf hgroup p")) == ["0 of 84 forms"]
}

// Of the 82 turns, one was declined and two were rechecks. The declined verb has 21 of 126 forms.
test "the example's progress is counted and drawn, and opening it twice makes one" {
  tab = open_tab("/")
  for _ in 0..2 {
    tab.click("Try the Quechua example")
    tab.click("← All notebooks")
  }

  expect tab.texts(css(".shelf hgroup p")) == ["79 of 105 forms"]
  expect [".woven", ".bare", ".cut"].map(kind => tab.count(css(kind))) == [79, 26, 21]
}

test "trying the example again doesn't start it over" {
  tab = open_tab("/")
  tab.click("Try the Quechua example")
  begin(tab)
  answer(tab, "purini")
  tab.visit("/")
  tab.click("Try the Quechua example")
  expect tab.texts(css(".tally")) == ["1 answer this session"]
}

test "two notebooks for one language are both kept, and erasing one leaves the other" {
  tab = open_tab("/")
  for speaker in ["Elena", "Juan"] {
    tab.visit("/")
    tab.click("Start a notebook")
    tab.type("Language", "Aymara")
    tab.type("Speaker’s name, if they agree", speaker)
    tab.click("Create")
  }

  tab.click("Erase this notebook")
  tab.click("Erase it")
  tab.reload()
  expect tab.texts(css(".shelf h3")) == ["Aymara with Elena"]
}

test "a link to a notebook that isn't here says so" {
  expect open_tab("/?notebook=gone").is_visible("That notebook isn’t in this browser.")
}

test "every screen fits a phone" {
  set_time_limit(120s)
  tab = open_tab("/")
  tab.resize(360, 740)
  for step in [
    "Try the Quechua example",
    "Tables",
    "Plan",
    "Export",
    "Sessions",
    "Begin the session",
  ] {
    expect not tab.overflows_horizontally(css("html"))
    tab.click(step)
  }

  expect not tab.overflows_horizontally(css("html"))
}

test "pressing things at random never breaks the page" {
  set_time_limit(120s)
  first = each("Tables", "Plan", "Begin the session")
  tab = open_tab("/")
  tab.click("Try the Quechua example")
  tab.click(first)
  tab.run_random_steps(80)
}
