// The tables as one HTML page, which needs nothing else to be read or printed.
import markup
import unicode
import ./agenda
import ./cell { Cell }
import ./notebook { Notebook }
import ./record { Answer, Record }
import ./secrets { withheld }
import ./sentence { pieces_of }
import ./sharing { Shared }
import ./survey { Finding, Survey }

const style: Html = embed "report-style.html"

pub fn page(shared: Shared) -> Html {
  notebook = shared.notebook
  survey = notebook.survey()
  title = "{notebook.cover.language} verb forms"
  tables = notebook.plan.verbs.map(verb => verb_table(notebook, survey, verb.meaning))
  """
    <!doctype html>
    <html lang="en"><head><meta charset="utf-8"><title>{title}</title>
    <meta name="viewport" content="width=device-width, initial-scale=1">{style}</head><body>
    <h1>{title}</h1>
    <p>{byline(notebook)}</p>
    {tables}
    <h2>The next session</h2>
    {next_list(shared)}
    </body></html>
    """
}

fn byline(notebook: Notebook) -> Text {
  sessions = notebook.sessions.size.with_noun("session", "sessions")
  speaker = notebook.cover.speaker
  if speaker.is_empty() { "From {sessions}." } else { "From {sessions} with {speaker}." }
}

fn verb_table(notebook: Notebook, survey: Survey, verb: Str) -> Html {
  var headings = List<Html>(), rows = List<Html>()
  for tense in notebook.plan.tenses { headings.push("<th>{tense.name}</th>") }
  for pronoun in notebook.plan.pronouns {
    var cells = List<Html>()
    for tense in notebook.plan.tenses {
      cell = Cell { verb, subject: pronoun.subject, tense: tense.name }
      cells.push(table_cell(notebook.record, cell, survey.finding(cell)))
    }

    rows.push("<tr><th>{pronoun.subject.gloss()} <small>{pronoun.words}</small></th>{cells}</tr>\n")
  }

  """
    <section><h2>‘{verb}’</h2>
    <table><tr><td></td>{headings}</tr>
    {rows}</table>{sentences(notebook.record, verb)}{notes(notebook.record, verb)}</section>
    """
}

fn table_cell(record: Record, cell: Cell, finding: Finding) -> Html {
  if record.is_private(cell) { return "<td><small>Withheld</small></td>" }
  var forms = List<Html>()
  for form in record.forms(cell) { forms.push("<i>{form}</i><br>") }
  remark = if finding.standing == :recorded { "" } else { finding.standing.label() }
  "<td>{forms}<small>{remark}</small></td>"
}

fn sentences(record: Record, verb: Str) -> Html {
  var items = List<Html>()
  for answer in record.answers {
    if answer.cell.verb != verb or answer.is_slip { continue }
    if sentence(answer) is some(shown) { items.push("<li>{shown} ({answer.cell.label()})</li>\n") }
  }

  if items.is_empty() { "" } else { "<ul class='sentences'>{items}</ul>" }
}

// It's none if the table's cell has all of the answer already.
fn sentence(answer: Answer) -> Html? {
  if answer.omission is not none { return "{withheld}" }
  if answer.picks.is_empty() or unicode.trim(answer.typed) == answer.form() { return none }
  var parts = List<Html>()
  for piece in pieces_of(answer.typed, answer.picks) {
    parts.push(if piece.is_picked { "<b>{piece.text}</b>" } else { "{piece.text}" })
  }

  "<i dir='auto'>{parts}</i>"
}

fn notes(record: Record, verb: Str) -> Html {
  var items = List<Html>()
  for answer in record.answers {
    if answer.cell.verb != verb or answer.is_slip or answer.note.is_blank() { continue }
    items.push("<li><i>{answer.form()}</i> ({answer.cell.label()}): {answer.note}</li>")
  }

  if items.is_empty() { "" } else { "<ul>{items}</ul>" }
}

fn next_list(shared: Shared) -> Html {
  var items = List<Html>()
  for item in agenda.shared_agenda(shared) {
    items.push("<li>{item.question} <small>{item.cell.label()}. {item.reason()}.</small></li>\n")
  }

  if items.is_empty() { "<p>There is nothing left to ask.</p>" } else { "<ol>{items}</ol>" }
}
