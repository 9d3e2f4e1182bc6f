// Where the researcher says what to ask, and how.
import ../library { open_library }
import ../rules/notebook { Notebook }
import ./plan_answers { Answers }
import ./plan_cover { CoverForm }
import ./plan_persons { Persons }
import ./plan_tenses { Tenses }
import ./plan_verbs { Verbs }

pub view PlanEditor(library: open_library, id: Str, notebook: Notebook) {
  live plan = notebook.plan

  <div class="stack">
    <div class="row">
      <p class="muted plan-size">
        "{@plan.verbs.size.with_noun("verb", "verbs")} × {@plan.pronouns.size.with_noun("person", "persons")} × {@plan.tenses.size.with_noun("tense", "tenses")} = {@plan.cells().size.with_noun("form", "forms")}. Changes are saved as you make them."
      </p>
      <a class="button primary end" href="?notebook={id}&view=sessions">"On to the interview →"</a>
    </div>
    <div class="plan">
      <div class="stack">
        <Verbs library={library} id={id} notebook={notebook}/>
        <Tenses library={library} id={id} notebook={notebook}/>
      </div>
      <div class="stack">
        <Answers library={library} id={id} verb_place={@plan.verb_place}/>
        <Persons library={library} id={id} notebook={notebook}/>
        <CoverForm library={library} id={id} cover={notebook.cover}/>
      </div>
    </div>
  </div>
}
