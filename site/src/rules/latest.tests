import ./change { Change, Reply }
import ./record { Entry }
import ./samples { act, at, notebook_with, said }

fn reply(edit notebook: Notebook, how: Reply) {
  prompt = copy (notebook.record.prompt else panic("a question is waiting"))
  act(edit notebook, :reply(prompt, how))
}

fn answer(edit notebook: Notebook) { reply(edit notebook, :answered(Entry { typed: "puri" })) }

// Its first answer is from the session before.
fn begun(verbs: [Str]) -> Notebook {
  var notebook = notebook_with(verbs, [said(at("walk"), "puri")])
  act(edit notebook, :begin(30))
  notebook
}

test "this session's latest eight answers are listed, newest first, with any slips" {
  var notebook = begun(["walk", "sing"])
  expect latest_answers(notebook).is_empty()
  for _ in 0..2 { answer(edit notebook) }
  expect latest_answers(notebook) == [2, 1]
  for _ in 0..8 { answer(edit notebook) }
  act(edit notebook, :set_slip(4, true))
  expect latest_answers(notebook) == [10, 9, 8, 7, 6, 5, 4, 3]
}

test "an answer isn't listed while its form is asked again, and an older one fills the list" {
  is_slip = each(false, true)
  var notebook = begun(["walk", "sing"])
  for _ in 0..10 { answer(edit notebook) }
  act(edit notebook, if is_slip { :set_slip(5, true) } else { :set_unsure(5, true) })
  answer(edit notebook)
  expect notebook.record.prompt?.cell == notebook.record.answers[5].cell
  expect latest_answers(notebook) == [11, 10, 9, 8, 7, 6, 4, 3]
  reply(edit notebook, :skipped)
  expect latest_answers(notebook) == [11, 10, 9, 8, 7, 6, 5, 4]
}

// Nothing is left to ask, and there's time to spare.
fn closing() -> Notebook {
  var notebook = begun(["walk", "sing", "speak"])
  while notebook.record.prompt is not none {
    reply(edit notebook, :answered(Entry { typed: "qayna puri puri", picks: [2] }))
  }

  notebook
}

test "a correction puts no question until the session resumes" {
  var notebook = closing()
  listed = latest_answers(notebook)
  act(edit notebook, each(Change.set_slip(listed[7], true), :set_picks(listed[7], [0])))
  expect notebook.record.prompt is none and latest_answers(notebook) == listed
  act(edit notebook, :resume)
  expect notebook.record.prompt?.cell == notebook.record.answers[listed[7]].cell
}

test "a pick that's moved in two steps, or a tick that's taken back, costs no question" {
  var notebook = closing()
  session = copy notebook.current
  act(edit notebook, :set_picks(12, [1, 2]))
  expect notebook.survey().finding(notebook.record.answers[12].cell).standing == :due(:departs)
  act(edit notebook, :set_picks(12, [1]))
  for is_slip in [true, false] { act(edit notebook, :set_slip(13, is_slip)) }
  act(edit notebook, :resume)
  expect notebook.record.prompt is none and notebook.current == session
}
