// Marking a form or a verb as private, and what the files then leave out.
import test_tabs { css }
import ./keeping { FakeKeeping, Keeping }
import ./rules/samples { act, at, made_up, me, notebook_with, past_notebook, picked, said, you }
import ./steps {
  answer, answer_the_rest, asking, begin, download_all, end_session, in_session, open_notebook,
  saved, waiting,
}

with test_tabs, Keeping = FakeKeeping {}

const why_locked = "This form or its verb is marked private. The mark can be lifted under Tables."

test "a question that's ticked as private stays so when it's declined" {
  is_ticked_first = each(true, false)
  tab = in_session(notebook_with(["walk", "sing"], []))
  if is_ticked_first { tab.click("Private") }
  tab.click("Speaker declines")
  if not is_ticked_first { tab.click("Keep it private too") }
  tab.click("Only this form")
  record = saved(tab).record
  expect record.private.size == 1 and record.private == record.declined
}

test "a private mark can be taken back at once, but not when its question returns" {
  tab = in_session(notebook_with(["walk"], []))
  secret = asking(tab)
  tab.click("Private")
  tab.click("Private")
  expect saved(tab).record.private.is_empty()

  tab.click("Private")
  tab.click("Unsure")
  answer(tab, "hush")
  while asking(tab) is some(cell) and cell != secret {
    expect tab.is_enabled("Private")
    answer(tab, made_up(cell))
  }

  expect tab.is_checked("Private") and tab.is_disabled("Private")
}

test "a Private box says why it's locked, and says nothing when it isn't" {
  tab = in_session(notebook_with(["walk"], []))
  secret = asking(tab)
  tab.click("Private")
  expect not tab.is_visible(why_locked)
  tab.click("Skip for today")
  end_session(tab)

  begin(tab)
  while asking(tab) is some(cell) {
    expect [tab.is_checked("Private"), tab.is_disabled("Private"), tab.is_visible(why_locked)]
      == [cell == secret; 3]
    answer(tab, made_up(cell))
  }

  expect saved(tab).record.answers.any(it => it.cell == secret)
}

test "each question about a private verb shows as private" {
  var notebook = notebook_with(["walk"], [])
  act(edit notebook, :set_private(:verb("walk"), true))
  tab = in_session(notebook)
  expect tab.is_checked("Private") and tab.is_disabled("Private") and tab.is_visible(why_locked)
}

test "a question that's ticked as private stays so, however it's left and comes back" {
  leaving = each("skip", "end", "reload")
  tab = in_session(notebook_with(["walk"], []))
  secret = waiting(tab)
  tab.click("Private")
  match leaving {
    "skip" => {
      tab.click("Skip for today")
      _ = answer_the_rest(tab)
      end_session(tab)
      begin(tab)
    }
    "end" => {
      end_session(tab)
      begin(tab)
    }
    else => tab.reload()
  }

  while asking(tab) is some(cell) {
    expect tab.is_checked("Private") == (cell == secret)
    answer(tab, if cell == secret { "hush" } else { made_up(cell) })
  }

  end_session(tab)
  expect saved(tab).record.answers.any(it => it.typed == "hush")
  files = download_all(tab)
  expect files.contains("walk-") and not files.contains("hush")
}

test "an answer that was marked private is in no file, and nor is its recheck" {
  tab = in_session(notebook_with(["walk"], []))
  secret = waiting(tab)
  tab.click("Private")
  tab.click("Unsure")
  tab.type("Note", "hush-note")
  answer(tab, "hush-one")
  while asking(tab) is some(cell) {
    answer(tab, if cell == secret { "hush-two" } else { "open-word" })
  }

  end_session(tab)
  tab.click("Tables")
  expect tab.count(css(".entry"), showing: "hush-two") == 1

  files = download_all(tab)
  expect tab.downloads().map(file => file.name) == [
    "quechua-tables.html", "quechua-next-session.txt", "quechua-answers.csv",
    "quechua-notebook.json",
  ]
  expect files.contains("open-word") and files.contains("Rosa") and not files.contains("hush")
  expect tab.texts(css(".left-out li")) == ["The form {secret.label()}"]
}

test "a note that quotes a private answer is withheld, and its question isn't" {
  var notebook = past_notebook([
    said(at("walk", me, "past"), "purirqani", note: "purirqani, twice"),
    said(at("sing", me, "past"), "takirqani", note: "ends like purirqani"),
  ])
  act(edit notebook, :set_private(:form(at("walk", me, "past")), true))
  tab = open_notebook(notebook)
  files = download_all(tab)
  expect not files.contains("purirqani")
  expect files.columns(["question", "form", "note"]) == ["Q|takirqani|[withheld]"]
  expect tab.texts(css(".withheld li")) == ["The note for sing, 1SG, past"]
}

test "a private form's sentence stays out, and so does another sentence that has its form" {
  var notebook = past_notebook([
    picked(at("walk", me, "past"), "qayna wasiman *purirqani"),
    picked(at("sing", me, "past"), "qayna *takirqani", note: "ends like purirqani"),
    picked(at("sing", you, "past"), "ñuqa purirqani, qam *takirqanki"),
  ])
  act(edit notebook, :set_private(:form(at("walk", me, "past")), true))
  tab = open_notebook(notebook)
  files = download_all(tab)
  expect not files.contains("purirqani") and not files.contains("wasiman")
  expect files.columns(["question", "form", "note"]) == ["Q|takirqani|[withheld]", "Q|takirqanki|"]
  expect files.columns(["form", "sentence"])
    == ["takirqani|qayna takirqani", "takirqanki|[withheld]"]
  expect files.contains("<li>[withheld] (sing, 2SG, past)</li>")
  expect tab.texts(css(".withheld li"))
    == ["The note for sing, 1SG, past", "The sentence for sing, 2SG, past"]
  expect tab.count(css(".mentions")) == 0
}
