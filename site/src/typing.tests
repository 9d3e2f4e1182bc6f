import test_tabs { BrowserTab }
import ./rules/samples { notebook_with }
import ./steps { answer, begin, open_notebook, saved }

with test_tabs

fn in_session() -> BrowserTab {
  tab = open_notebook(notebook_with(["walk", "sing", "work", "speak"], []))
  begin(tab)
  tab
}

fn doubts(tab: BrowserTab) -> List<Bool> { saved(tab).record.answers.map(it => it.is_unsure) }

test "Shift+Enter saves an answer as unsure from its note too" {
  tab = in_session()
  tab.type("Answer", "purini")
  tab.type("Note", "hesitated")
  tab.press("shift+enter")
  expect doubts(tab) == [true]
}

test "one Shift+Enter too many doesn't put the next answer in doubt" {
  tab = in_session()
  tab.type("Answer", "purini")
  for _ in 0..2 { tab.press("shift+enter") }
  answer(tab, "takin")
  expect doubts(tab) == [true, false]
}

test "an answer is unsure just if it was ticked so or saved by Shift+Enter, wherever the focus was" {
  stray_key = each("end", "enter", "shift+enter")
  tab = in_session()
  for is_ticked in [false, true] {
    for focus in ["Answer", "Note", "Unsure", "Private", "Save answer"] {
      for key in ["enter", "shift+enter"] {
        tab.press(stray_key)
        tab.type("Answer", "{focus} {key}")
        if is_ticked { tab.click("Unsure") }
        tab.press_in(focus, key)
        expect saved(tab).record.answers.last().map(it => (it.form, it.is_unsure))
          == ("{focus} {key}", is_ticked or key == "shift+enter")
      }
    }
  }
}

test "skipping a question asks before it drops a note that has no answer" {
  tab = in_session()
  tab.type("Note", "Her sister would know.")
  tab.click("Skip for today")
  expect tab.is_visible("Skip, and drop what you’ve typed?")
}

test "the browser asks before a reload drops the speaker's name" {
  tab = open_notebook(notebook_with(["walk"], []), "plan")
  tab.type("Speaker", "Elena")
  tab.reload()
  expect tab.browser_messages() == ["Leave site?"]
}
