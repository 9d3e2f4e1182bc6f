// The columns of each table, and the questions that ask for them.
import widgets/dialog
import ../library { open_library }
import ../rules/notebook { Notebook }
import ../rules/plan { Plan, PlanEdit, Tense }
import ../rules/template
import ./plan_parts { Problem, RemoveButton }
import ./typing { LeaveGuard }

// A tense that's being added has no name yet.
const new_tense = Tense { name: "", templates: [`How would you say “{person} {verb}”?`] }

pub view Tenses(library: open_library, id: Str, notebook: Notebook) {
  var editing: Tense? = none

  <section class="card stack">
    <hgroup>
      <h2>"Tenses and questions"</h2>
      <p>"Give a tense two or more templates, and a recheck will be put in other words."</p>
    </hgroup>
    <ul class="list tenses">
      for tense in notebook.plan.tenses {
        <li>
          <div>
            <strong>{tense.name}</strong>
            for position, line in tense.templates key position { <small>{line}</small> }
          </div>
          <button class="small" aria-label="Questions for {tense.name}" on.click={@editing = tense}>
            "Questions"
          </button>
          <RemoveButton
            library={library}
            id={id}
            notebook={notebook}
            part={:tense(tense.name)}
            name={tense.name}
          />
        </li>
      }
    </ul>
    <div><button on.click={@editing = new_tense}>"Add tense"</button></div>
  </section>
  if @editing is some(tense) {
    <TenseDialog
      library={library}
      key={tense.name}
      id={id}
      plan={notebook.plan}
      tense={tense}
      on.close={@editing = none}
    />
  }
}

view TenseDialog(library: open_library, id: Str, plan: Plan, tense: Tense, on.close) {
  var name = tense.name
  var lines = tense.templates.join("\n")
  var problem: Text? = none
  live is_new = tense.name.is_empty()
  live title = if @is_new { "A new tense" } else { "Questions for {tense.name}" }

  fn save() {
    how: PlanEdit = if @is_new { :add_tense(@name, @lines) } else { :set_templates(@name, @lines) }
    library.change(id, :edit_plan(how)) catch refusal {
      @problem = refusal.reason
      return
    }

    on.close()
  }

  <dialog.AlertDialog class="tense-dialog" aria-label="Tense" on.close={on.close()}>
    <form on.submit={save()} on.input={@problem = none}>
      <h2>{@title}</h2>
      if @is_new {
        <label>"Name" <input autocomplete="off" value={edit @name}/></label>
      }
      <label>
        "Templates"
        <textarea aria-label="Templates" rows="3" value={edit @lines}></textarea>
        <small>"One to a line, each with \{person} and \{verb} in it."</small>
      </label>
      <Preview plan={plan} tense={@name} lines={@lines}/>
      <Problem reason={@problem}/>
      <footer>
        <button type="button" on.click={on.close()}>"Cancel"</button>
        <button class="primary">"Save"</button>
      </footer>
    </form>
    <LeaveGuard has_unsaved={@name != tense.name or @lines != tense.templates.join("\n")}/>
  </dialog.AlertDialog>
}

view Preview(plan: Plan, tense: Str, lines: Str) {
  pronoun = plan.pronouns.first() else return
  verb = plan.verbs.first() else return

  <ul class="preview" aria-label="How they will read">
    for position, line in template.from_lines(lines) key position {
      <li>{template.fill(line, pronoun.words, verb.words_for(tense, pronoun.subject))}</li>
    }
  </ul>
}
