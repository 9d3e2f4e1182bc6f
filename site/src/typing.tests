import json
import test_tabs { BrowserTab, css, wait }
import ./keeping { FakeKeeping, Keeping }
import ./rules/notebook { Notebook }
import ./rules/samples { notebook_with }
import ./steps { answer, end_session, in_session, open_notebook, saved }

with test_tabs, Keeping = FakeKeeping {}

fn four_verbs() -> Notebook { notebook_with(["walk", "sing", "work", "speak"], []) }

fn doubts(tab: BrowserTab) -> List<Bool> { saved(tab).record.answers.map(it => it.is_unsure) }

test "Shift+Enter saves an answer as unsure from its note too" {
  tab = in_session(four_verbs())
  tab.type("Answer", "purini")
  tab.type("Note", "hesitated")
  tab.press("shift+enter")
  expect doubts(tab) == [true]
}

test "one Shift+Enter too many doesn't put the next answer in doubt" {
  tab = in_session(four_verbs())
  tab.type("Answer", "purini")
  for _ in 0..2 { tab.press("shift+enter") }
  answer(tab, "takin")
  expect doubts(tab) == [true, false]
}

test "an answer is unsure just if it was ticked so or saved by Shift+Enter, wherever the focus was" {
  stray_key = each("end", "enter", "shift+enter")
  tab = in_session(four_verbs())
  for is_ticked in [false, true] {
    for focus in ["Answer", "Note", "Unsure", "Private", "Save answer"] {
      for key in ["enter", "shift+enter"] {
        tab.press(stray_key)
        tab.type("Answer", "{focus} {key}")
        if is_ticked { tab.click("Unsure") }
        tab.press_in(focus, key)
        expect saved(tab).record.answers.last().map(it => (it.typed, it.is_unsure))
          == ("{focus} {key}", is_ticked or key == "shift+enter")
      }
    }
  }
}

test "skipping a question asks before it drops a note that has no answer" {
  tab = in_session(four_verbs())
  tab.type("Note", "Her sister would know.")
  tab.click("Skip for today")
  expect tab.is_visible("Skip, and drop what you’ve typed?")
}

test "the browser asks before a reload drops the speaker's name" {
  tab = open_notebook(notebook_with(["walk"], []), "plan")
  tab.type("Speaker", "Elena")
  tab.reload()
  expect tab.browser_messages() == ["Leave site?"]
}

// The buttons that lead to it from the plan, and the fields that it has.
data Screen { way: List<Text>, within: Text, fields: List<Text> }

const screens: List<Screen> = [
  Screen {
    way: [],
    within: "main",
    fields: [
      "New meaning", "Words for 1SG", "Words for 2SG", "Words for 3SG", "Kind", "Words", "Language",
      "Speaker", "Letters at hand",
    ],
  },
  Screen { way: ["Add tense"], within: "dialog", fields: ["Name", "Templates"] },
  Screen { way: ["Sessions", "Begin the session"], within: "main", fields: ["Answer", "Note"] },
  Screen {
    way: ["← All notebooks", "Start a notebook"],
    within: "dialog",
    fields: ["Language", "Speaker’s name, if they agree"],
  },
]

test "in any field, the browser asks before a reload just if what's typed isn't saved" {
  screen = screens[each(0..screens.size)]
  field = screen.fields[each(0..screen.fields.size)]
  is_left = each(false, true)
  tab = open_notebook(notebook_with(["walk"], []), "plan")
  for button in screen.way { tab.click(button) }
  expect tab.count(css("{screen.within} :is(input:not([type]), textarea)")) == screen.fields.size

  tab.type(field, "qqq")
  if is_left { tab.press("tab") }
  tab.reload()
  expect tab.browser_messages().is_empty() == json.encode(saved(tab)).contains("qqq")
}

test "each way past a question warns just if it would drop something typed" {
  field = each("Answer", "Note")
  typed = each("qqq", " ")
  button = each("Skip for today", "Speaker declines")
  tab = in_session(four_verbs())
  tab.type(field, typed)
  tab.click(button)
  expect tab.screen().contains("you’ve typed") == (typed != " ")
}

test "a link is followed at once from a field that's saved as it's left" {
  tab = open_notebook(notebook_with(["walk"], []), "plan")
  tab.type("Speaker", "Elena")
  tab.click("On to the interview →")
  expect tab.browser_messages().is_empty() and tab.is_visible("Begin the session")
  expect saved(tab).cover.speaker == "Elena"
}

test "typing goes on in the answer after five more minutes are agreed" {
  tab = in_session(four_verbs())
  wait(each(28m, 31m))
  tab.click("We agreed on 5 more minutes")
  expect tab.is_focused("Answer")
}

test "the browser asks before a reload only if an answer is half typed" {
  tab = in_session(notebook_with(["walk", "sing"], []))
  answer(tab, "purini")
  tab.reload()
  expect tab.browser_messages().is_empty()
  tab.type("Answer", "taki")
  tab.reload()
  expect tab.browser_messages() == ["Leave site?"]
}

test "skipping or ending asks before it drops what's been typed" {
  tab = in_session(notebook_with(["walk", "sing"], []))
  tab.type("Answer", "puri")
  for button in ["Skip for today", "End session"] {
    tab.click(button)
    tab.click("Cancel")
    expect tab.value("Answer") == "puri"
  }

  end_session(tab)
  expect tab.is_visible("Begin the session") and saved(tab).record.answers.is_empty()
}
