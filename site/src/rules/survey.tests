import ./record { Entry }
import ./samples { at, me, picked, plan_of, put, put_others, you }

// A form that ends in a question mark was given unsurely.
fn after(forms: [Str], departs: Bool = false) -> Standing {
  answers = forms.map(form => Answer {
    cell: at("walk"),
    question: "",
    session: 1,
    typed: form.strip_suffix("?") else form,
    is_unsure: form.ends_with("?"),
  })

  standing_of(answers, false, departs)
}

expect after([]) == :open
expect after(["a"]) == :recorded
expect after(["a?"]) == :due(:unsure)
expect after(["a?", "a"]) == :confirmed
expect after(["a", "a?"]) == :due(:unsure)
expect after(["a"], departs: true) == :due(:departs)
expect after(["a", "a"], departs: true) == :confirmed
expect after(["a", "b"]) == :due(:differs)
expect after(["a", "b", "b"]) == :varies
expect after(["ña", " n\u{303}a "]) == :confirmed
expect after(["ta", "Ta"]) == :due(:differs)

fn after_sentences(sentences: [Str]) -> Standing {
  standing_of(sentences.map(it => picked(at("walk"), it)), false, false)
}

expect after_sentences(["qayna *purirqani", "ñuqa qayna *purirqani."]) == :confirmed
expect after_sentences(["qayna *purirqani", "purirqani"]) == :confirmed
expect after_sentences(["qayna *purirqani", "*qayna purirqani"]) == :due(:differs)
expect after_sentences(["qayna *purirqani", "*Purirqani qayna"]) == :due(:differs)

test "a form falls under doubt once later answers show the pattern, and a slip clears it" {
  plan = plan_of(["sing", "walk", "speak"])
  var record = Record()
  put(edit record, at("sing"), Entry { typed: "takini" })
  put(edit record, at("sing", you), Entry { typed: "takiki" })
  expect Survey(plan, record).finding(at("sing", you)).standing == :recorded

  for (verb, stem) in [("walk", "puri"), ("speak", "rima")] {
    put(edit record, at(verb, me), Entry { typed: "{stem}ni" })
    put(edit record, at(verb, you), Entry { typed: "{stem}nki" })
  }

  expect Survey(plan, record).finding(at("sing", you))
    == Finding { standing: :due(:departs), departure: :expected("takinki") }

  record.set_slip(1, true)
  expect Survey(plan, record).finding(at("sing", you)) == Finding { standing: :open }
}

test "the pattern is judged by a form's latest answer" {
  var record = Record()
  put(edit record, at("sing", you), Entry { typed: "takiki" })
  for (verb, stem) in [("walk", "puri"), ("speak", "rima"), ("sing", "taki")] {
    put(edit record, at(verb, me), Entry { typed: "{stem}ni" })
    put(edit record, at(verb, you), Entry { typed: "{stem}nki" })
  }

  expect Survey(plan_of(["sing", "walk", "speak"]), record).finding(at("sing", you))
    == Finding { standing: :due(:differs) }
}

test "a declined form is never due, however unsure it was" {
  var record = Record()
  put(edit record, at("walk"), Entry { typed: "purini", is_unsure: true })
  put_others(edit record)
  record.decline(:verb("walk"))
  survey = Survey(plan_of(["walk", "sing"]), record)
  expect survey.count(it => it == :declined) == 6
  expect survey.count(it => it == :open) == 6
}
