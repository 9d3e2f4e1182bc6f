// The tables as one HTML page, which needs nothing else to be read or printed.
import markup
import unicode
import ./agenda
import ./cell { Cell }
import ./fitting { runs_of, split_to_fit }
import ./notebook { Notebook }
import ./record { Answer, Record }
import ./report_style { style }
import ./sentence { pieces_of }
import ./sharing { Shared, withheld }
import ./survey { Finding, Survey }

pub fn page(shared: Shared) -> Html {
  notebook = shared.notebook
  survey = notebook.survey()
  title = "{notebook.cover.language} verb forms"
  sections = notebook.plan.verbs.map(verb => verb_section(notebook, survey, verb.meaning))
  """
    <!doctype html>
    <html lang="en"><head><meta charset="utf-8"><title>{title}</title>
    <meta name="viewport" content="width=device-width, initial-scale=1">{style}</head><body>
    <h1>{title}</h1>
    <p>{byline(notebook)}</p>
    {sections}
    <h2>The next session</h2>
    {next_list(shared)}
    </body></html>
    """
}

fn byline(notebook: Notebook) -> Text {
  sessions = notebook.sessions.size.with_noun("session", "sessions")
  speaker = notebook.cover.speaker
  if speaker.is_empty() { "From {sessions}." } else { "From {sessions} with {speaker}." }
}

// Its tenses go in as many tables as it takes for each to fit on paper.
fn verb_section(notebook: Notebook, survey: Survey, verb: Str) -> Html {
  plan = notebook.plan
  labels = plan.pronouns.flat_map(it => [it.subject.gloss(), it.words]) + ["‘{verb}’"]
  tables = split_to_fit(labels, plan.tenses.map(tense => column_texts(notebook, verb, tense.name)))
    .map(columns => table_of(notebook, survey, verb, columns.map(at => plan.tenses[at].name)))
  """
    <section><h2>‘{verb}’</h2>
    {tables}{sentences(notebook.record, verb)}{notes(notebook.record, verb)}</section>
    """
}

fn column_texts(notebook: Notebook, verb: Str, tense: Str) -> List<Text> {
  forms = notebook.plan.pronouns.flat_map(it => {
    notebook.record.forms(Cell { verb, subject: it.subject, tense })
  })

  forms + [tense]
}

// Each table names its verb, since it may be printed on a later sheet than the heading.
fn table_of(notebook: Notebook, survey: Survey, verb: Str, tenses: [Text]) -> Html {
  var headings = List<Html>(), rows = List<Html>()
  for tense in tenses { headings.push("<th>{unbroken(tense)}</th>") }
  for pronoun in notebook.plan.pronouns {
    var cells = List<Html>()
    for tense in tenses {
      cell = Cell { verb, subject: pronoun.subject, tense }
      cells.push(table_cell(notebook.record, cell, survey.finding(cell)))
    }

    (gloss, words) = (unbroken(pronoun.subject.gloss()), unbroken(pronoun.words))
    rows.push("<tr><th>{gloss} <small>{words}</small></th>{cells}</tr>\n")
  }

  corner = unbroken("‘{verb}’")
  """
    <div class='frame'><table><thead><tr><td><small>{corner}</small></td>{headings}</tr></thead>
    {rows}</table></div>
    """
}

fn table_cell(record: Record, cell: Cell, finding: Finding) -> Html {
  if record.is_private(cell) { return "<td><small>Withheld</small></td>" }
  var forms = List<Html>()
  for form in record.forms(cell) { forms.push("<p><i>{unbroken(form)}</i></p>") }
  remark = if finding.standing == :recorded { "" } else { finding.standing.label() }
  "<td>{forms}<small>{remark}</small></td>"
}

// No browser breaks a run of just these, so it needs no span to hold it together.
const plain_letters = ascii_set_where(c => c is 'a'..='z' | 'A'..='Z' | '0'..='9')

// The text can wrap between its runs, and nowhere else. Left alone, a browser would break a word at
// a hyphen or between Chinese letters, and would never wrap at a no-break space.
fn unbroken(text: Str) -> Html {
  var parts = List<Html>()
  runs = runs_of(text)
  for at, run in runs {
    if at > 0 and run != " " and runs[at - 1] != " " { parts.push("<wbr>") }
    is_plain = run == " " or run.bytes.all(byte => plain_letters.has(byte))
    parts.push(if is_plain { "{run}" } else { "<span>{run}</span>" })
  }

  "{parts}"
}

fn sentences(record: Record, verb: Str) -> Html {
  var items = List<Html>()
  for answer in record.answers {
    if answer.cell.verb != verb or answer.is_slip { continue }
    if sentence(answer) is some(shown) { items.push("<li>{shown} ({answer.cell.label()})</li>\n") }
  }

  if items.is_empty() { "" } else { "<ul class='sentences'>{items}</ul>" }
}

// It's none if the table's cell has all of the answer already.
fn sentence(answer: Answer) -> Html? {
  if answer.omission is not none { return "{withheld}" }
  if answer.picks.is_empty() or unicode.trim(answer.typed) == answer.form() { return none }
  var parts = List<Html>()
  for piece in pieces_of(answer.typed, answer.picks) {
    parts.push(if piece.is_picked { "<b>{piece.text}</b>" } else { "{piece.text}" })
  }

  "<i dir='auto'>{parts}</i>"
}

fn notes(record: Record, verb: Str) -> Html {
  var items = List<Html>()
  for answer in record.answers {
    if answer.cell.verb != verb or answer.is_slip or answer.note.is_blank() { continue }
    items.push("<li><i>{answer.form()}</i> ({answer.cell.label()}): {answer.note}</li>")
  }

  if items.is_empty() { "" } else { "<ul>{items}</ul>" }
}

fn next_list(shared: Shared) -> Html {
  var items = List<Html>()
  for item in agenda.shared_agenda(shared) {
    items.push("<li>{item.question} <small>{item.cell.label()}. {item.reason()}.</small></li>\n")
  }

  if items.is_empty() { "<p>There is nothing left to ask.</p>" } else { "<ol>{items}</ol>" }
}
