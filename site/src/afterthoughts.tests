import test_tabs { BrowserTab, css }
import ./keeping { FakeKeeping, Keeping }
import ./rules/samples { act, notebook_with, past_notebook }
import ./steps { answer, answer_the_rest, asking, end_session, in_session, saved, waiting }

with test_tabs, Keeping = FakeKeeping {}

const declined_row = "The previous answer: Keep private Declined, and never asked again Look back"

fn previous_row(tab: BrowserTab) -> Text { tab.texts(css(".afterthoughts"))[0] }

fn confirm(tab: BrowserTab) { tab.click(css("dialog button", text: "Never ask again")) }

test "the previous answer's form can be declined, and the question on the screen stays" {
  tab = in_session(past_notebook())
  first = waiting(tab)
  tab.click("Unsure")
  answer(tab, "purirqani")
  second = asking(tab)
  tab.type("Answer", "taki")
  tab.type("Note", "slowly")

  (before, screen) = (saved(tab), tab.screen())
  tab.click("Never ask again")
  tab.click("Cancel")
  expect saved(tab) == before and tab.screen() == screen

  tab.click("Never ask again")
  expect tab.is_visible("Never ask for {first.label()} again?")
  expect not tab.screen().contains("purirqani")
  confirm(tab)
  expect asking(tab) == second and tab.is_focused("Answer")
  expect tab.value("Answer") == "taki" and tab.value("Note") == "slowly"
  expect previous_row(tab) == declined_row
  expect saved(tab).record.declined == [:form(before.record.answers[0].cell)]

  rest = answer_the_rest(tab)
  expect Set.of(rest).size == 5 and not rest.has(first)
  expect previous_row(tab)
    == "The previous answer: Ask again later Keep private Never ask again Look back"
  end_session(tab)
  expect tab.is_visible("Nothing is left to ask.")
  tab.click("Tables")
  expect tab.texts(css(".entry", showing: "purirqani")) == ["purirqani Declined"]
}

test "the last answer's form can be declined on the closing screen" {
  tab = in_session(past_notebook())
  _ = answer_the_rest(tab)
  tab.click("Never ask again")
  confirm(tab)
  record = saved(tab).record
  expect record.answers.size == 6 and record.declined == [:form(record.answers[5].cell)]
  expect previous_row(tab) == declined_row and tab.is_focused(css(".closing h1"))
}

test "the previous answer shows as declined once its whole verb is" {
  var notebook = past_notebook()
  act(edit notebook, :decline(:verb("sing")))
  tab = in_session(notebook)
  answer(tab, "purirqani")
  tab.click("Speaker declines")
  tab.click("Every form of ‘walk’")
  expect previous_row(tab) == declined_row
}

test "on the closing screen, a box keeps the cursor unless it brings up a question" {
  tab = in_session(past_notebook())
  _ = answer_the_rest(tab)
  tab.click("Keep private")
  expect tab.is_focused("Keep private")
  tab.click("Ask again later")
  expect tab.is_focused("Answer")
}

test "the previous answer can be made private, or be asked again even after the last question" {
  tab = in_session(notebook_with(["walk"], []))
  expect not tab.is_visible("Keep private")
  asked = answer_the_rest(tab)
  tab.click("Keep private")
  record = saved(tab).record
  expect record.private == [:form(record.answers[5].cell)]

  tab.click("Keep private")
  expect saved(tab).record.private.is_empty()

  tab.click("Ask again later")
  again = answer_the_rest(tab)
  expect again.size == 4 and again.find(asked[5]) == 3
}
