// The meanings to ask about, and how each is worded in a question.
import fields
import extra/data_table
import widgets/dialog
import ../library { open_library }
import ../rules/cell { Subject }
import ../rules/notebook { Notebook }
import ../rules/plan { Plan, Verb }
import ./plan_parts { Problem, RemoveButton }
import ./typing { LeaveGuard }

pub view Verbs(library: open_library, id: Str, notebook: Notebook) {
  var meaning = ""
  var problem: Text? = none
  var rewording: Text? = none

  fn add() {
    library.change(id, :edit_plan(:add_verb(@meaning))) catch refusal {
      @problem = refusal.reason
      return
    }

    (@meaning, @problem) = ("", none)
  }

  <section class="card stack">
    <hgroup>
      <h2>"Verbs"</h2><p>"The meanings to ask about, in the language that you share."</p>
    </hgroup>
    <ul class="list verbs">
      for verb in notebook.plan.verbs {
        <li>
          <div>
            <strong>{verb.meaning}</strong>
            <small>{wording_summary(verb)}</small>
          </div>
          <button
            class="small"
            aria-label="Wording of {verb.meaning}"
            on.click={@rewording = verb.meaning}
          >
            "Wording"
          </button>
          <RemoveButton
            library={library}
            id={id}
            notebook={notebook}
            part={:verb(verb.meaning)}
            name={verb.meaning}
          />
        </li>
      }
    </ul>
    <form class="row adder" on.submit={add()}>
      <input
        aria-label="New meaning"
        placeholder="A meaning, such as eat"
        autocomplete="off"
        value={edit @meaning}
      />
      <button>"Add verb"</button>
    </form>
    <LeaveGuard has_unsaved={not @meaning.is_blank()}/>
    <Problem reason={@problem}/>
  </section>
  if notebook.plan.verbs.first_where(it => it.meaning == @rewording) is some(verb) {
    <Wordings
      library={library}
      id={id}
      plan={notebook.plan}
      verb={verb}
      on.close={@rewording = none}
    />
  }
}

fn wording_summary(verb: Verb) -> Text {
  if verb.wordings.is_empty() { return "Reads “{verb.meaning}” in every question." }
  verb.wordings.map(it => it.words).join(", ")
}

data Row { label: Text, position: Int? }
Row is fields.Fields

// The first row is for any person, and a row below it only needs filling where it differs.
fn rows_of(plan: Plan) -> List<Row> {
  var rows: List<Row> = [Row { label: "Any person", position: none }]
  for position, pronoun in plan.pronouns {
    rows.push(Row { label: "{pronoun.subject.gloss()} {pronoun.words}", position })
  }

  rows
}

view Wordings(library: open_library, id: Str, plan: Plan, verb: Verb, on.close) {
  live columns = [data_table.column("label", "Person", sortable: false)]
    + plan.tenses.map(it => data_table.column("tense {it.name}", it.name, has_data: false))
  live table = data_table.table(rows_of(plan), row => row.label, @columns)

  fn reword(tense: Str, subject: Subject?, words: Str) {
    library.change(id, :edit_plan(:set_wording(verb.meaning, tense, subject, words)))
  }

  <dialog.Dialog class="wordings" aria-label="Wording" on.close={on.close()}>
    <div class="stack">
      <hgroup>
        <h2>"How ‘{verb.meaning}’ reads in a question"</h2>
        <p>"These words go in a template’s \{verb} slot. Fill in only those that differ."</p>
      </hgroup>
      <data_table.Table table={@table} label="Wordings" cards={false}>
        view cell(row, field) {
          if field.strip_prefix("tense ") is some(tense) {
            subject = plan.pronouns.get(row.position else -1)?.subject
            <input
              aria-label="{row.label}, {tense}"
              autocomplete="off"
              autocapitalize="off"
              placeholder={verb.words_for(tense, none)}
              value={verb.wording(tense, subject) else ""}
              on.input={reword(tense, subject, value)}
            />
          } else {
            {row.label}
          }
        }
      </data_table.Table>
      if @table.page_count > 1 { <data_table.Footer table={@table}/> }
      <button class="primary end" on.click={on.close()}>"Done"</button>
    </div>
  </dialog.Dialog>
}
