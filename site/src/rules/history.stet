// What each session added.
import ./cell { Cell }
import ./notebook { Notebook }

pub data Summary { key number: Int, started: Moment, new_forms: Int = 0, rechecks: Int = 0 }

pub fn summaries(notebook: Notebook) -> List<Summary> {
  var found = List<Summary>(), seen = Set<Cell>()
  for position, started in notebook.sessions {
    found.push(Summary { number: position + 1, started })
  }

  for answer in notebook.record.answers {
    if answer.is_slip or not (1 <= answer.session <= found.size) { continue }
    edit summary = found[answer.session - 1]
    if seen.has(answer.cell) { summary.rechecks += 1 } else { summary.new_forms += 1 }
    seen.add(answer.cell)
  }

  found
}
