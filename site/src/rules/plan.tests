import ./samples { at, me, plan_of, she, you }

test "a plan has a cell for each verb, tense and subject" {
  cells = plan_of(["walk", "sing"]).cells()
  expect cells.size == 12
  expect cells[..4] == [at("walk"), at("walk", you), at("walk", she), at("walk", me, "past")]
}

test "a question uses the closest wording that there is" {
  var plan = plan_of(["walk"])
  plan.set_wording("walk", "past", none, " walked ")
  plan.set_wording("walk", "present", she, "walks")
  expect plan.questions(at("walk")) == ["Now I walk", "Today I walk"]
  expect plan.questions(at("walk", she)) == ["Now she walks", "Today she walks"]
  expect plan.questions(at("walk", she, "past")) == ["Once she walked"]
  expect plan.questions(at("fly")).is_empty()

  plan.set_wording("walk", "past", none, " ")
  expect plan.questions(at("walk", she, "past")) == ["Once she walk"]
}

test "a name can't be blank or be used twice" {
  var plan = plan_of(["walk"])
  expect plan.add_verb(" ") fails Refusal { reason: "Type the meaning first." }
  expect plan.add_verb(" WALK") fails Refusal { reason: "“walk” is already in the plan." }
  expect plan.add_pronoun(me, "me") fails Refusal { reason: "“1SG” is already in the plan." }
  expect plan.add_tense("Past", `{person} {verb}`) fails Refusal { .. }
  expect plan == plan_of(["walk"])
}

test "subjects are kept in the order of a grammar" {
  var plan = Plan {}
  plan.add_pronoun(Subject { person: :first, number: :plural, kind: "incl" }, "we all")
  plan.add_pronoun(she, "she")
  plan.add_pronoun(me, "I")
  expect plan.pronouns.map(it => it.subject.gloss()) == ["1SG", "3SG", "1PL.INCL"]
}

test "a tense keeps its questions if the new ones are no good" {
  var plan = plan_of(["walk"])
  expect plan.set_templates("past", "\n") fails Refusal { reason: "Write at least one question." }
  expect plan.set_templates("past", "\{person} \{verb}\nNo slots") fails Refusal { .. }
  expect plan == plan_of(["walk"])
}
