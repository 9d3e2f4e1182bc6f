// Where the researcher says what to ask, and how.
import ../rules/notebook { Notebook }
import ./plan_persons { Persons }
import ./plan_verbs { Verbs }

pub view PlanEditor(id: Str, notebook: Notebook) {
  live plan = notebook.plan

  <div class="stack">
    <p class="muted plan-size">
      "{@plan.verbs.size.with_noun("verb", "verbs")} × {@plan.pronouns.size.with_noun("person", "persons")} × {@plan.tenses.size.with_noun("tense", "tenses")} = {@plan.cells().size.with_noun("form", "forms")}. Changes are saved as you make them."
    </p>
    <div class="plan">
      <div class="stack"><Verbs id={id} notebook={notebook}/></div>
      <div class="stack"><Persons id={id} notebook={notebook}/></div>
    </div>
  </div>
}
