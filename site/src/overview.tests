import test_tabs { css }
import ./keeping { FakeKeeping, Keeping }
import ./rules/notebook { Notebook }
import ./rules/record { Answer }
import ./rules/samples { act, at, me, notebook_with, plan_of, said, she, you }
import ./steps { answer_the_rest, begin, end_session, open_notebook }

with test_tabs, Keeping = FakeKeeping {}

fn partly_done() -> Notebook {
  var notebook = notebook_with(
    ["walk", "die"],
    [
      said(at("walk"), "purini"),
      said(at("walk", you), "purinki"),
      said(at("walk", she), "purin"),
      said(at("walk", you), "purinkim"),
    ],
  )
  act(edit notebook, :decline(:verb("die")))
  notebook
}

test "the totals, the list and the history follow the answers" {
  tab = open_notebook(partly_done())
  expect tab.texts(css(".stats dd")) == ["2", "1", "3", "6"]
  expect tab.texts(css(".next-question small"))
    == ["walk, 2SG, present", "walk, 1SG, past", "walk, 2SG, past", "walk, 3SG, past"]
  expect tab.texts(css(".reason"))[..2] == ["Two answers differ", "Not yet answered"]
  expect not tab.screen().contains("puri")

  begin(tab)
  _ = answer_the_rest(tab)
  end_session(tab)
  expect tab.texts(css(".history small"))[1] == "3 new forms, 1 recheck"
  expect tab.texts(css(".history small"))[0].starts_with("3 new forms")
  expect tab.texts(css(".stats dd")) == ["6", "0", "0", "6"]
  expect tab.is_visible("Nothing is left to ask.") and not tab.is_visible("Begin the session")
}

test "a session needs a sensible length" {
  tab = open_notebook(partly_done())
  for minutes in ["", "0", "481", "soon"] {
    tab.type("Minutes", minutes)
    tab.click("Begin the session")
    expect not tab.is_visible("Answer")
  }

  begin(tab, 45)
  expect tab.texts(css("[role=timer]")) == ["45 min left"] and tab.is_visible("Answer")
}

test "a recheck that no session can put isn't offered as one, and the page says why" {
  var notebook = notebook_with(
    ["walk"],
    [
      said(at("walk"), "purini", is_unsure: true),
      said(at("walk", you), "purinki"),
      said(at("walk", she), "purin"),
    ],
  )
  for subject in [me, you, she] {
    act(edit notebook, :decline(:form(at("walk", subject, "past"))))
  }

  tab = open_notebook(notebook)
  expect tab.texts(css(".reason")) == ["Marked as unsure"]
  expect not tab.is_visible("Begin the session")
  expect tab.has_text(css("form.card"), "three other answers")
}

test "a session is offered just when it would put a question" {
  size = each(1..=5)
  (is_unsure, is_slip) = each((false, false), (true, false), (false, true))
  cells = plan_of(["walk"]).cells()
  last = Answer { ..said(cells[0], "puri"), is_unsure, is_slip }
  var notebook = notebook_with(["walk"], cells[1..size].map(it => said(it, "puri")) + [last])
  for cell in cells[size..] { act(edit notebook, :decline(:form(cell))) }
  is_offered = open_notebook(notebook).is_visible("Begin the session")

  act(edit notebook, :begin(30))
  expect is_offered == (notebook.record.prompt is not none)
}
