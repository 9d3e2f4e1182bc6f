import test_tabs { BrowserTab }
import ./keeping { FakeKeeping, Keeping }
import ./steps { begin, open_notebook, quechua, saved }

with test_tabs, Keeping = FakeKeeping {}

fn in_session(is_phone: Bool = false) -> BrowserTab {
  tab = open_notebook(quechua(), is_phone: is_phone)
  begin(tab)
  tab
}

// Types at the cursor, wherever that is.
fn press_keys(tab: BrowserTab, text: Str) {
  for c in text.chars {
    tab.press(if c == ' ' { "space" } else { "{c}" })
  }
}

test "a letter goes in the note that's being typed, and in the answer at the next question" {
  is_touch = each(false, true)
  tab = in_session(is_phone: is_touch)
  tab.type("Answer", "qayna purini")
  tab.click("Pick qayna")
  tab.type("Note", "also with ")
  if is_touch { tab.tap("Insert ñ") } else { tab.click("Insert ñ") }
  press_keys(tab, "uqa")
  tab.press("enter")
  expect saved(tab).record.answers.map(it => (it.typed, it.form(), it.note))
    == [("qayna purini", "qayna purini", "also with ñuqa")]

  if is_touch { tab.tap("Insert ñ") } else { tab.click("Insert ñ") }
  expect (tab.value("Answer"), tab.value("Note")) == ("ñ", "")

  tab.type("Note", "nuqa")
  tab.press("home")
  tab.press("shift+right")
  for _ in 0..8 { tab.press("shift+tab") }
  expect tab.is_focused("Insert ñ")
  tab.press("space")
  expect (tab.value("Answer"), tab.value("Note")) == ("ñ", "ñuqa") and tab.is_focused("Note")
  press_keys(tab, "x")
  expect tab.value("Note") == "ñxuqa"
}
