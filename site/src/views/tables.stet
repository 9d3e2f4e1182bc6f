// A table of forms for each verb.
import fields
import icons { Icon }
import extra/data_table
import ../rules/cell { Cell, Subject }
import ../rules/notebook { Notebook }
import ../rules/stem
import ../rules/survey { Finding, Standing, Survey }

pub view Tables(id: Str, notebook: Notebook, survey: Survey) {
  if survey.findings.is_empty() {
    <p class="empty">"There are no tables yet. Add verbs, persons and tenses under Plan."</p>
    return
  }

  <div class="stack tables">
    <p class="muted">"The beginning that most of a verb’s forms share is paler."</p>
    for position, verb in notebook.plan.verbs key verb.meaning {
      <section class="card stack dye-{position % 6}">
        <header class="row">
          <h2>"‘{verb.meaning}’"</h2>
        </header>
        <Paradigm notebook={notebook} survey={survey} verb={verb.meaning}/>
      </section>
    }
  </div>
}

data Row { gloss: Text, words: Text, subject: Subject }
Row is fields.Fields

view Paradigm(notebook: Notebook, survey: Survey, verb: Str) {
  live plan = notebook.plan
  live rows = @plan.pronouns.map(it => Row {
    gloss: it.subject.gloss(),
    words: it.words,
    subject: it.subject,
  })

  live columns = [data_table.column("gloss", "Person", sortable: false, cell_class: "wrap")]
    + @plan.tenses.map(
      it => data_table.column("tense {it.name}", it.name, cell_class: "wrap", has_data: false)
    )
  live table = data_table.table(@rows, row => row.gloss, @columns)
  live beginning = stem.shared_beginning(
    notebook.record.answers.filter(it => it.cell.verb == verb and not it.is_slip).map(it => it.form)
  )

  <data_table.Table table={@table} label="Forms of {verb}" cards={false} class="paradigm">
    view cell(row, field) {
      if field.strip_prefix("tense ") is some(tense) {
        cell = Cell { verb, subject: row.subject, tense }
        <Forms
          cell={cell}
          forms={notebook.record.forms(cell)}
          beginning={@beginning}
          finding={survey.finding(cell)}
          is_private={notebook.record.private.has(:form(cell))}
        />
      } else {
        <span class="gloss">{row.gloss}</span>
        " "
        <span class="muted">{row.words}</span>
      }
    }
  </data_table.Table>
  if @table.page_count > 1 { <data_table.Footer table={@table}/> }
}

view Forms(cell: Cell, forms: List<Text>, beginning: Str, finding: Finding, is_private: Bool) {
  <div class="entry">
    for form in forms {
      (shared, rest) = stem.split(form, beginning)
      <span class="form"><span class="shared">{shared}</span>{rest}</span>
      " "
    }
    <Remark standing={finding.standing}/>
    if finding.standing == :confirmed and finding.departure is not none {
      " " <span class="badge">"Irregular"</span>
    }
    if is_private {
      " " <span class="badge"><Icon name={icons.lock}/>"Private"</span>
    }
  </div>
}

view Remark(standing: Standing) {
  match standing {
    :recorded => {}
    :open => <span class="muted">"—"</span>
    :declined => <span class="muted">"Declined"</span>
    :due(_) => <span class="badge warning">"Recheck"</span>
    :confirmed => <span class="badge success">"Confirmed"</span>
    :varies => <span class="badge hue-1">"Varies"</span>
  }
}
