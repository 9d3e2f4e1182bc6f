// A table of forms for each verb.
import fields
import icons { Icon }
import extra/data_table
import ../library { open_library }
import ../rules/cell { Cell, Subject }
import ../rules/notebook { Notebook }
import ../rules/record { Record }
import ../rules/stem
import ../rules/survey { Finding, Standing, Survey }
import ./declining
import ./details { Details }

pub view Tables(library: open_library, id: Str, notebook: Notebook, survey: Survey) {
  var opened: Cell? = none

  if survey.findings.is_empty() {
    <p class="empty">"There are no tables yet. Add verbs, persons and tenses under Plan."</p>
    return
  }

  <div class="stack tables">
    <p class="muted">
      "Choose a form to see each of its answers, and to pick its words. The beginning that most of a verb’s forms share is paler."
    </p>
    for position, verb in notebook.plan.verbs key verb.meaning {
      <section class="card stack dye-{position % 6}">
        <VerbHeader library={library} id={id} record={notebook.record} verb={verb.meaning}/>
        if not is_wholly_declined(notebook.record, verb.meaning) {
          <Paradigm
            notebook={notebook}
            survey={survey}
            verb={verb.meaning}
            on.open={@opened = value}
          />
        }
      </section>
    }
  </div>
  if @opened is some(cell) {
    <Details
      library={library}
      id={id}
      notebook={notebook}
      cell={cell}
      finding={survey.finding(cell)}
      on.close={@opened = none}
    />
  }
}

// Such a verb's table would say nothing that its header doesn't.
fn is_wholly_declined(record: Record, verb: Str) -> Bool {
  record.declined.has(:verb(verb)) and not record.answers.any(it => it.cell.verb == verb)
}

view VerbHeader(library: open_library, id: Str, record: Record, verb: Str) {
  <header class="row">
    <h2>"‘{verb}’"</h2>
    <label class="end">
      <input
        type="checkbox"
        role="switch"
        aria-label="Private verb: {verb}"
        checked={record.is_private_verb(verb)}
        on.change={library.change(id, :set_private(:verb(verb), checked))}
      />
      "Private verb"
    </label>
    if record.declined.has(:verb(verb)) {
      <span class="badge">"Declined, and never asked again"</span>
    } else {
      <button
        class="small"
        aria-label="Speaker declines {verb}"
        on.click={declining.ask_to_decline(library, id, :verb(verb))}
      >
        "Speaker declines"
      </button>
    }
  </header>
}

data Row { gloss: Text, words: Text, subject: Subject }
Row is fields.Fields

view Paradigm(notebook: Notebook, survey: Survey, verb: Str, on.open: Cell) {
  live plan = notebook.plan
  live rows = @plan.pronouns.map(it => Row {
    gloss: it.subject.gloss(),
    words: it.words,
    subject: it.subject,
  })

  live columns = [data_table.column("gloss", "Person", sortable: false, cell_class: "wrap")]
    + @plan.tenses.map(
      it => data_table.column("tense {it.name}", it.name, cell_class: "wrap", has_data: false)
    )
  live table = data_table.table(@rows, row => row.gloss, @columns)
  live beginning = stem.shared_beginning(
    notebook.record.answers
      .filter(it => it.cell.verb == verb and not it.is_slip)
      .map(it => it.form())
  )

  <data_table.Table
    table={@table}
    label="Forms of {verb}"
    cards={false}
    class="paradigm pin-first"
    style.--columns={@columns.size}
  >
    view cell(row, field) {
      if field.strip_prefix("tense ") is some(tense) {
        cell = Cell { verb, subject: row.subject, tense }
        <Forms
          on.open={on.open(cell)}
          forms={notebook.record.forms(cell)}
          beginning={@beginning}
          finding={survey.finding(cell)}
          is_private={notebook.record.private.has(:form(cell))}
        />
      } else {
        <span class="gloss">{row.gloss}</span>
        " "
        <span class="muted wide-only">{row.words}</span>
      }
    }
  </data_table.Table>
  if @table.page_count > 1 { <data_table.Footer table={@table}/> }
}

view Forms(forms: List<Text>, beginning: Str, finding: Finding, is_private: Bool, on.open) {
  <button class="plain entry" on.click={on.open()}>
    for form in forms {
      (shared, rest) = stem.split(form, beginning)
      <span class="form"><span class="shared">{shared}</span>{rest}</span>
      " "
    }
    <Remark standing={finding.standing}/>
    if finding.standing == :confirmed and finding.departure is not none {
      " " <span class="badge">"Irregular"</span>
    }
    if is_private {
      " " <span class="badge"><Icon name={icons.lock}/>"Private"</span>
    }
  </button>
}

view Remark(standing: Standing) {
  match standing {
    :recorded => {}
    :open => <span class="muted" role="img" aria-label="Not yet answered">"—"</span>
    :declined => <span class="muted">"Declined"</span>
    :due(_) => <span class="badge warning">"Recheck"</span>
    :confirmed => <span class="badge success">"Confirmed"</span>
    :varies => <span class="badge hue-1">"Varies"</span>
  }
}
