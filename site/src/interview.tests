import test_tabs { css, wait }
import ./keeping { FakeKeeping, Keeping }
import ./rules/cell { Cell }
import ./rules/notebook { Notebook }
import ./rules/samples { at, made_up, me, notebook_with, plan_of, said, she }
import ./steps {
  answer, answer_the_rest, asking, begin, end_session, in_session, open_notebook, saved, waiting,
}

with test_tabs, Keeping = FakeKeeping {}

fn one_verb() -> Notebook { notebook_with(["walk"], []) }

fn two_verbs() -> Notebook { notebook_with(["walk", "sing"], []) }

test "a session asks for each form once, and then closes" {
  tab = in_session(two_verbs())
  expect tab.is_focused("Answer")
  asked = answer_the_rest(tab)
  expect asked.size == 12 and Set.of(asked).size == 12
  expect tab.texts(css(".tally")) == ["12 answers this session"]
  expect tab.count(css(".woven")) == 12
  tab.press("enter")
  expect tab.is_visible("That’s all there is to ask today.")
  end_session(tab)
  expect tab.is_visible("Session 3")
}

test "an unsure answer comes back later, unannounced, and both answers are kept as typed" {
  tab = in_session(two_verbs())
  original = asking(tab)
  first_screen = tab.texts(css(".question :is(button, label)"))
  tab.type("Answer", " Zaqʼa ")
  tab.type("Note", "whispered")
  tab.press_in("Answer", "shift+enter")

  var between = 0
  while asking(tab) is some(cell) and cell != original {
    answer(tab, made_up(cell))
    between += 1
  }

  expect between >= 3 and asking(tab) == original
  expect not tab.screen().contains("Zaq") and not tab.screen().contains("whispered")
  expect tab.value("Answer") == "" and tab.value("Note") == "" and not tab.is_checked("Unsure")
  expect tab.texts(css(".question :is(button, label)")) == first_screen
  expect tab.attribute("Answer", "autocomplete") == "off"

  answer(tab, "zaqa")
  record = saved(tab).record
  expect record.forms(record.answers[0].cell) == [" Zaqʼa ", "zaqa"]
}

test "an empty answer, as from a second Enter, isn't saved" {
  tab = in_session(two_verbs())
  answer(tab, "purini")
  next = asking(tab)
  tab.press("enter")
  answer(tab, "  ")
  expect tab.is_visible("Type what the speaker said, or skip the question.")
  expect asking(tab) == next and tab.texts(css(".tally")) == ["1 answer this session"]
}

test "a skipped form waits for the next session, and a declined one never comes back" {
  tab = in_session(one_verb())
  skipped = waiting(tab)
  tab.click("Skip for today")
  declined = waiting(tab)
  tab.click("Speaker declines")
  tab.click("Only this form")
  rest = answer_the_rest(tab)
  expect rest.size == 4 and not rest.has(skipped) and not rest.has(declined)

  end_session(tab)
  tab.reload()
  begin(tab)
  expect answer_the_rest(tab) == [skipped]
}

test "a whole verb can be declined and kept private, and canceling declines nothing" {
  tab = in_session(two_verbs())
  verb = waiting(tab).verb
  tab.click("Speaker declines")
  tab.click("Cancel")
  expect saved(tab).record.declined.is_empty()

  tab.click("Speaker declines")
  tab.click("Keep it private too")
  tab.click("Every form of ‘{verb}’")
  rest = answer_the_rest(tab)
  expect rest.size == 6 and not rest.any(it => it.verb == verb)
  expect saved(tab).record.private == [:verb(verb)]
}

test "the last minutes are for rechecks, and nothing new" {
  tab = in_session(two_verbs())
  doubted = waiting(tab)
  tab.click("Unsure")
  for _ in 0..3 { answer(tab, made_up(waiting(tab))) }
  wait(26m)
  expect tab.texts(css("[role=timer]")) == ["4 min left"] and tab.count(css(".notice")) == 0
  wait(61s)
  expect tab.is_visible("Winding down. Nothing new will be started after this.")
  expect answer_the_rest(tab)[1..] == [doubted]
  expect tab.is_visible("This is a good place to stop.")
}

test "when the time is up, a half-typed answer can be finished, and more time agreed" {
  tab = in_session(two_verbs())
  tab.type("Answer", "puri")
  wait(30m + 1s)
  expect tab.is_visible("The agreed time is up. This is the last question.")
  expect tab.value("Answer") == "puri"
  answer(tab, "purini")
  expect tab.is_visible("That’s the agreed time.")
  tab.click("We agreed on 5 more minutes")
  expect tab.texts(css("[role=timer]")) == ["5 min left"] and asking(tab) is not none
}

test "the tally, the weave and the time bar show how far this session has come" {
  tab = open_notebook(notebook_with(["walk", "sing"], [said(at("sing", she), "takin")]))
  begin(tab, 20)
  expect tab.texts(css(".tally")) == ["0 answers this session"]
  expect not tab.is_visible("Keep private")
  expect tab.count(css(".woven")) == 1
  expect tab.count(css(".patch:nth-child(2) > :first-child > .woven:nth-child(3)")) == 1
  wait(5m + 1s)
  expect (tab.attribute(css(".track div"), "style") else "").contains("25%")
}

// What the page shows when walk's 1SG past, whose tense has one template, is all that's left to
// ask.
fn last_question_after(earlier: Text?) -> Text {
  cell = at("walk", me, "past")
  var answers = plan_of(["walk"]).cells().filter(it => it != cell).map(it => said(it, "puri"))
  if earlier is some(form) {
    answers.insert(0, said(cell, form, note: form, is_unsure: true))
  }

  tab = in_session(notebook_with(["walk"], answers))
  expect tab.texts(css("h1")) == ["Once I walk"]
  hints = ["placeholder", "title", "list"].map(name => tab.attribute("Answer", name) else "")
  shown = [tab.title(), tab.screen(), hints.join("|")].join("\n")
  tab.close()
  shown
}

test "a recheck looks just like a first asking, whatever the earlier answer was" {
  first = last_question_after(none)
  expect last_question_after(each("purirqani", "Z")) == first
  expect not first.contains("puri")
}

test "sessions don't all open with the same question" {
  tab = open_notebook(notebook_with(["walk", "sing"], []))
  var openings = Set<Cell?>()
  for _ in 0..5 {
    begin(tab)
    openings.add(asking(tab))
    end_session(tab)
  }

  expect openings.size > 1
}

test "a real notebook has no pretend speaker, even for a verb that she knows" {
  expect not in_session(one_verb()).is_visible("Let the pretend speaker answer")
}
