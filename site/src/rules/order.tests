import ./record { Entry }
import ./samples { at, plan_of, put, put_others }

fn offered(verbs: [Str], record: Record, phase: Phase) -> List<Cell> {
  candidates(Survey(plan_of(verbs), record), record, Session(Moment.epoch(), 30), phase)
}

test "a long list is taken four verbs at a time, and the last seven together" {
  verbs = ["a", "b", "c", "d", "e", "f", "g", "h"]
  expect offered(verbs, Record(), :working) == plan_of(verbs[..4]).cells()
  expect offered(verbs[..7], Record(), :working) == plan_of(verbs[..7]).cells()
}

test "winding down offers the rechecks and nothing new" {
  var record = Record()
  expect offered(["walk"], record, :winding_down).is_empty()
  put(edit record, at("walk"), Entry { typed: "purini", is_unsure: true })
  put_others(edit record)
  expect offered(["walk"], record, :winding_down) == [at("walk")]
}

test "a settled form makes the gap when a recheck is all that's left" {
  var record = Record()
  put_others(edit record)
  put(edit record, at("walk"), Entry { typed: "purini", is_unsure: true })
  expect offered(["walk", "a", "b", "c"], record, :winding_down) == [at("a")]
}

test "the next question shares nothing with the last, when it needn't" (seed: Int) {
  session = Session { ..Session(Moment.epoch(), 30), asked: [at("walk")] }
  survey = Survey(plan_of(["walk", "sing"]), Record())
  cell = choose(survey, Record(), session, :working, seed) else panic("there's plenty to ask")
  expect cell.verb == "sing" and cell.tense == "past" and cell.subject != at("walk").subject
}
