import ./samples { act, at, me, notebook_with, said, she, you }

test "the list has the rechecks, then the gaps, and nothing settled or declined" {
  var notebook = notebook_with(
    ["walk"],
    [said(at("walk"), "purini"), said(at("walk", she, "past"), "purirqan", is_unsure: true)],
  )
  act(edit notebook, :decline(:form(at("walk", you))))
  act(edit notebook, :set_private(:form(at("walk", you, "past")), true))
  listed = agenda(notebook, notebook.survey())
  expect listed == [
    Item { cell: at("walk", she, "past"), question: "Once she walk", doubt: :unsure },
    Item { cell: at("walk", she), question: "Now she walk", doubt: none },
    Item { cell: at("walk", me, "past"), question: "Once I walk", doubt: none },
    Item { cell: at("walk", you, "past"), question: "Once you walk", doubt: none },
  ]
  expect shared_agenda(Shared(notebook)) == listed[..3]
}
