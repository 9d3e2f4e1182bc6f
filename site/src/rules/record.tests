import json
import ./samples { at, put, put_others, you }

test "a form can be asked again only after three other answers" {
  var record = Record()
  put(edit record, at("walk"), Entry { typed: "purini" })
  for verb in ["a", "b", "c"] {
    expect not record.may_ask(at("walk"))
    put(edit record, at(verb), Entry { typed: verb })
  }

  expect record.may_ask(at("walk"))
}

test "differing answers are all kept as they were typed, and read back so" (
  first: Text,
  second: Text,
) {
  var record = Record()
  for form in [first, second, first] {
    put(edit record, at("walk"), Entry { typed: form })
    put_others(edit record)
  }

  expected: List<Text> = if first == second { [first] } else { [first, second] }
  expect record.forms(at("walk")) == expected
  expect json.decode<Record>(json.encode(record)) == record
}

test "an answer's picks can be changed to any that fit, and what was typed stays" {
  var record = Record()
  put(edit record, at("sing"), Entry { typed: "takiq  ñuqa karqani.", picks: [2] })
  expect record.forms(at("sing")) == ["karqani"]
  record.set_picks(0, [0, 2])
  record.set_picks(0, [3])
  expect record.forms(at("sing")) == ["takiq karqani"]
  expect json.decode<Record>(json.encode(record)) == record
  record.set_picks(0, [])
  expect record.forms(at("sing")) == ["takiq  ñuqa karqani."]
}

test "a slip stays in the record but isn't one of the forms" {
  var record = Record()
  put(edit record, at("walk"), Entry { typed: "pruini" })
  record.set_slip(0, true)
  expect record.forms(at("walk")).is_empty()
  expect record.answers[0].typed == "pruini"
}

test "declining a verb covers all of its forms, and takes its question away" {
  var record = Record()
  record.ask(Prompt { cell: at("die"), question: "?" })
  record.decline(:form(at("walk")))
  expect record.prompt is not none
  record.decline(:verb("die"))
  expect record.prompt is none
  expect not record.may_ask(at("die", you, "past")) and not record.may_ask(at("walk"))
  expect record.may_ask(at("walk", you))
}

test "a form stays private when its recheck isn't marked" {
  var record = Record()
  record.set_private(:form(at("dream")), true)
  put(edit record, at("dream"), Entry { typed: "musquni" })
  put_others(edit record)
  put(edit record, at("dream"), Entry { typed: "musquni" })
  expect record.is_private(at("dream")) and not record.is_private(at("dream", you))
}

test "a saved record that would ask a declined question isn't read" {
  cell = json.encode(at("die"))
  asking = `"prompt":{"question":"?","cell":` + cell + "}}"
  expect json.try_decode<Record>(`{"declined":[{"verb":"fly"}],` + asking) is not none
  expect json.try_decode<Record>(`{"declined":[{"verb":"die"}],` + asking) is none
}
