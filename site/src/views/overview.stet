// How far the work has come, what's next, and where a session is begun.
import fields
import icons { Icon }
import locale
import extra/data_table
import ../library { open_library }
import ../rules/agenda { Item, agenda, has_first_question }
import ../rules/history
import ../rules/notebook { Notebook }
import ../rules/session { Minutes }
import ../rules/survey { Survey }

pub view Overview(library: open_library, id: Str, notebook: Notebook, survey: Survey) {
  live items = agenda(notebook, survey)

  <div class="overview">
    <aside class="stack">
      <Begin
        library={library}
        id={id}
        notebook={notebook}
        survey={survey}
        is_list_empty={@items.is_empty()}
      />
      if not notebook.sessions.is_empty() { <History notebook={notebook}/> }
    </aside>
    <div class="stack">
      <Totals survey={survey}/>
      <hgroup>
        <h2>"The next session’s list"</h2>
        <p>"Rechecks are listed first, but the session will mix them in with the rest."</p>
      </hgroup>
      <NextList items={@items}/>
    </div>
  </div>
}

view Totals(survey: Survey) {
  <dl class="stats">
    <div><dt>"Settled"</dt><dd>{survey.count(it => it.is_settled())}</dd></div>
    <div><dt>"To recheck"</dt><dd>{survey.count(it => it is :due(_))}</dd></div>
    <div><dt>"Still to ask"</dt><dd>{survey.count(it => it == :open)}</dd></div>
    <div><dt>"Declined"</dt><dd>{survey.count(it => it == :declined)}</dd></div>
  </dl>
}

view Begin(
  library: open_library,
  id: Str,
  notebook: Notebook,
  survey: Survey,
  is_list_empty: Bool,
) {
  var minutes: Minutes? = 30

  fn begin() {
    agreed = @minutes else return
    library.change(id, :begin(agreed))
  }

  <form class="card" on.submit={begin()}>
    <h2>"Session {notebook.sessions.size + 1}"</h2>
    if has_first_question(notebook, survey) {
      <p class="muted">
        "Agree on a length with the speaker. The tables are put away until you finish."
      </p>
      <label>"Minutes" <input inputmode="numeric" required value={edit @minutes}/></label>
      <button class="primary"><Icon name={icons.play}/> "Begin the session"</button>
    } else if is_list_empty {
      <p class="muted">"There’s nothing to ask. Add verbs, persons or tenses under Plan."</p>
    } else {
      <p class="muted">
        "A form is only asked again after three other answers, and there are too few forms for that. Add verbs, persons or tenses under Plan."
      </p>
    }
  </form>
}

view History(notebook: Notebook) {
  <section>
    <h2>"So far"</h2>
    <ul class="list history">
      for summary in history.summaries(notebook).reversed() {
        <li>
          <div>
            "Session {summary.number}, {locale.moment_date(summary.started)}"
            <small>
              "{summary.new_forms.with_noun("new form", "new forms")}, {summary.rechecks.with_noun("recheck", "rechecks")}"
            </small>
          </div>
        </li>
      }
    </ul>
  </section>
}

data Row { question: Text, form: Text, reason: Text, is_recheck: Bool }
Row is fields.Fields

fn row_of(item: Item) -> Row {
  Row {
    question: item.question,
    form: item.cell.label(),
    reason: item.reason(),
    is_recheck: item.doubt is not none,
  }
}

view NextList(items: List<Item>) {
  live columns = [
    data_table.column("question", "Question", sortable: false, cell_class: "wrap"),
    data_table.column("reason", "Why", sortable: false),
  ]
  live table = data_table.table(items.map(row_of), row => row.form, @columns)

  <data_table.Table table={@table} label="The next session’s list" empty="Nothing is left to ask.">
    view cell(row, field) {
      if field == "question" {
        <div class="next-question">{row.question} <small class="muted">{row.form}</small></div>
      } else {
        <span class="badge reason" class.warning={row.is_recheck}>{row.reason}</span>
      }
    }
  </data_table.Table>
  if not items.is_empty() { <data_table.Footer table={@table}/> }
}
