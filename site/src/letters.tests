import random
import test_tabs { BrowserTab, open_tab }
import ./keeping { FakeKeeping, Keeping }
import ./rules/samples { act, past_notebook }
import ./steps { answer, begin, by_last_word, in_session, offered, quechua, saved }

with test_tabs, Keeping = FakeKeeping {}

// Types at the cursor, wherever that is.
fn press_keys(tab: BrowserTab, text: Str) {
  for c in text.chars {
    tab.press(if c == ' ' { "space" } else { "{c}" })
  }
}

test "a letter goes in the note that's being typed, and in the answer at the next question" {
  is_touch = each(false, true)
  tab = in_session(quechua(), is_phone: is_touch)
  tab.type("Answer", "qayna purini")
  tab.click("Pick qayna")
  tab.type("Note", "also with ")
  if is_touch { tab.tap("Insert ñ") } else { tab.click("Insert ñ") }
  press_keys(tab, "uqa")
  tab.press("enter")
  expect saved(tab).record.answers.map(it => (it.typed, it.form(), it.note))
    == [("qayna purini", "qayna purini", "also with ñuqa")]

  if is_touch { tab.tap("Insert ñ") } else { tab.click("Insert ñ") }
  expect (tab.value("Answer"), tab.value("Note")) == ("ñ", "")

  tab.type("Note", "nuqa")
  tab.press("home")
  tab.press("shift+right")
  for _ in 0..8 { tab.press("shift+tab") }
  expect tab.is_focused("Insert ñ")
  tab.press("space")
  expect (tab.value("Answer"), tab.value("Note")) == ("ñ", "ñuqa") and tab.is_focused("Note")
  press_keys(tab, "x")
  expect tab.value("Note") == "ñxuqa"
}

test "the cursor returns from the note to the answer after a box or Look back, and so do letters" {
  tab = in_session(quechua())
  answer(tab, "purini")
  tab.type("Answer", "taki")
  tab.type("Note", "slowly")
  for control in ["Private", "Ask again later", "Keep private", "Look back"] {
    tab.focus("Note")
    tab.click(control)
    if control == "Look back" { tab.click("Done") }
    expect tab.is_focused("Answer")
    expect (tab.value("Answer"), tab.value("Note")) == ("taki", "slowly")
  }

  tab.click("Insert ñ")
  expect (tab.value("Answer"), tab.value("Note")) == ("takiñ", "slowly")
}

// What a field should have. The selection runs back from `anchor` to `cursor`.
data Field { label: Text, letters: List<Char> = [], cursor: Int = 0, anchor: Int = 0 }

fn Field.text(self) -> Text { @letters.map(it => "{it}").join("") }

fn Field.write(edit self, text: Str) {
  @letters = @letters[..@cursor] + text.char_list() + @letters[@anchor..]
  @cursor += text.char_count()
  @anchor = @cursor
}

type Step = go_to | select_back | key | letter | tick_unsure | skip

// The cursor needs Chromium, where a few long walks cost far less than many short ones.
test "a letter goes where a key would have, and nothing else changes" {
  set_time_limit(120s)
  var rng = random.new(each(0..3))
  var notebook = quechua()
  act(edit notebook, :edit_cover(:letters("t𝼀")))
  tab = in_session(notebook)
  blank = [Field { label: "Answer" }, Field { label: "Note" }]
  var fields = copy blank, current = 0
  for _ in 0..80 {
    label = copy fields[current].label
    match Step.all[rng.below(Step.all.size)] {
      :go_to => {
        current = rng.below(2)
        edit field = fields[current]
        tab.press_in(field.label, "end")
        field.cursor = field.letters.size
        field.anchor = field.cursor
      }
      :select_back => if tab.is_focused(label) {
        tab.press("shift+left")
        fields[current].cursor = max(0, fields[current].cursor - 1)
      }
      :key => if tab.is_focused(label) {
        press_keys(tab, "a")
        fields[current].write("a")
      }
      :letter => {
        way = ["mouse", "space", "enter"][rng.below(3)]
        if way == "mouse" { tab.click("Insert t𝼀") } else { tab.press_in("Insert t𝼀", way) }
        fields[current].write("t𝼀")
        expect tab.is_focused(label)
      }
      :tick_unsure => tab.click("Unsure")
      :skip => if rng.below(3) == 0 {
        tab.click("Skip for today")
        if tab.is_visible("Skip it") { tab.click("Skip it") }
        fields = copy blank
        current = 0
      }
    }

    for field in fields { expect tab.value(field.label) == field.text() }
    typed = fields[0].text()
    expect typed.is_empty() or tab.is_checked("Pick {typed}")
  }
}

test "a letter's button that begins a word moves the pick to it" {
  var notebook = by_last_word(past_notebook())
  act(edit notebook, :edit_cover(:letters("ñ")))
  tab = in_session(notebook)
  tab.type("Answer", "qayna ")
  tab.click("Insert ñ")
  expect offered(tab) == "qayna *ñ"
}

test "the example has a pretend speaker, and its letters go in at the caret" {
  tab = open_tab("/")
  tab.click("Try the Quechua example")
  begin(tab)
  tab.type("Answer", "ʃaa")
  tab.press("left")
  tab.click("Insert ñ")
  tab.click("Insert ʼ")
  expect tab.value("Answer") == "ʃañʼa" and tab.is_focused("Answer")
  tab.click("Let the pretend speaker answer")
  expect ["puri", "taki", "llamkʼa", "rima", "musqu"].any(it => tab.value("Answer").starts_with(it))
}
