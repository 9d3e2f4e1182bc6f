// The list for the next session. It has questions and no answers, so it's safe to have in sight of
// the speaker.
import ./cell { Cell }
import ./notebook { Notebook }
import ./order
import ./session { Session }
import ./sharing { Shared }
import ./survey { Doubt, Survey, is_unanswered }

// `doubt` is none for a form that hasn't been answered yet.
pub data Item { key cell: Cell, question: Text, doubt: Doubt? }

// The rechecks come first.
pub fn agenda(notebook: Notebook, survey: Survey) -> List<Item> {
  spec plan = notebook.plan
  spec record = notebook.record
  claim every item in result { not item.cell.is_within(notebook.record.declined) }

  // It has every form that's open or due, and no other.
  claim if survey.describes(plan, record) {
    every cell: Cell {
      result.any(item => item.cell == cell)
        == (is_unanswered(cell, plan, record) or survey.is_due(cell))
    }
  }

  claim if survey.describes(plan, record) {
    every item in result { (item.doubt is not none) == survey.is_due(item.cell) }
  }

  // Its words come from the plan, which holds no answers.
  claim if survey.describes(plan, record) and plan.has_templates() {
    every item in result { plan.questions(item.cell).has(item.question) }
  }

  cells = survey.cells_where(it => it is :due(_)) + survey.cells_where(it => it == :open)
  cells.filter(cell => not notebook.record.is_declined(cell)).map(cell => Item {
    cell,
    question: next_question(notebook, cell),
    doubt: if survey.finding(cell).standing is :due(doubt) { doubt } else { none },
  })
}

// A private form has no answers in a shared notebook, but that doesn't make it one to ask.
pub fn shared_agenda(shared: Shared) -> List<Item> {
  claim every item in result { not item.cell.is_within(shared.notebook.record.private) }
  claim every item in result { not item.cell.is_within(shared.notebook.record.declined) }
  spec plan = shared.notebook.plan
  spec record = shared.notebook.record
  claim every item in result { plan.has(item.cell) }
  claim every cell: Cell {
    if is_unanswered(cell, plan, record) or shared.notebook.survey().is_due(cell) {
      record.is_private(cell) or result.any(item => item.cell == cell)
    }
  }

  notebook = shared.notebook
  items = agenda(notebook, notebook.survey()).filter(it => not notebook.record.is_private(it.cell))
  items.map(it => Item { ..it, question: shared.next_questions.get(it.cell) else it.question })
}

// The exported list is judged here by the notebook itself, and not by the copy that it's made from.
pub proof fn exported_list_keeps_wishes(notebook: Notebook) {
  claim if Shared.new(notebook) returns shared {
    every item in shared_agenda(shared) {
      not notebook.record.was_refused(item.cell)
        and not notebook.record.private.has(:form(item.cell))
        and not notebook.record.private.has(:verb(item.cell.verb))
    }
  }
}

// The list may have only rechecks that are too recent, with no other forms to make the gap.
pub fn has_first_question(notebook: Notebook, survey: Survey) -> Bool {
  order.choose(survey, notebook.record, Session(Moment.epoch(), 1), :working, 0) is not none
}

fn next_question(notebook: Notebook, cell: Cell) -> Text {
  notebook.question_for(cell, 0) else cell.label()
}

pub fn Item.reason(self) -> Text { @doubt?.label else "Not yet answered" }
