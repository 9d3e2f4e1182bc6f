// The whole plan at a glance, with a patch for each verb and a stitch for each form. It shows no
// words, and doesn't give away which forms are due for a recheck.
import ../rules/cell { Cell }
import ../rules/plan { Plan }
import ../rules/survey { Standing, Survey }

pub view Weave(plan: Plan, survey: Survey) {
  <div class="weave" aria-hidden="true">
    for position, verb in plan.verbs key position {
      <div class="patch dye-{position % 6}">
        for tense in plan.tenses {
          <div>
            for row, pronoun in plan.pronouns key row {
              cell = Cell { verb: verb.meaning, subject: pronoun.subject, tense: tense.name }
              <i class={stitch(survey.finding(cell).standing)}></i>
            }
          </div>
        }
      </div>
    }
  </div>
}

table stitch(standing: Standing) -> Literal {
  :open     => "bare"
  :declined => "cut"
  else      => "woven"
}
