// Small plans, answers and notebooks, for the tests of the rules and of the page.
import json
import ./cell { Cell, Subject }
import ./change { Change }
import ./cover { Cover }
import ./notebook { Notebook, Occasion }
import ./plan { Plan, Pronoun, Tense, Verb }
import ./record { Answer, Entry, Prompt, Record }

pub const me = Subject { person: :first, number: :singular }
pub const you = Subject { person: :second, number: :singular }
pub const she = Subject { person: :third, number: :singular }

pub fn at(verb: Str, subject: Subject = me, tense: Str = "present") -> Cell {
  Cell { verb, subject, tense }
}

// A form of a language that has any verb, and no irregular one.
pub fn made_up(cell: Cell) -> Text { "{cell.verb}-{cell.subject.gloss()}-{cell.tense}" }

// Three subjects and two tenses, so six forms to a verb.
pub fn plan_of(meanings: [Str]) -> Plan {
  Plan {
    verbs: meanings.map(meaning => Verb { meaning }),
    pronouns: [
      Pronoun { subject: me, words: "I" },
      Pronoun { subject: you, words: "you" },
      Pronoun { subject: she, words: "she" },
    ],
    tenses: [
      Tense { name: "present", templates: [`Now {person} {verb}`, `Today {person} {verb}`] },
      Tense { name: "past", templates: [`Once {person} {verb}`] },
    ],
  }
}

// For a test in which no time passes.
pub fn act(edit notebook: Notebook, change: Change) {
  notebook.apply(change, Occasion { now: Moment.epoch(), seed: notebook.record.answers.size })
}

pub fn put(edit record: Record, cell: Cell, entry: Entry) {
  if not record.may_ask(cell) { panic("the test asks for a form too soon") }
  record.ask(Prompt { cell, question: "?" })
  record.answer(entry, 1)
}

pub fn put_others(edit record: Record) {
  for verb in ["a", "b", "c"] { put(edit record, at(verb), Entry { typed: verb }) }
}

pub fn said(cell: Cell, typed: Str, note: Str = "", is_unsure: Bool = false) -> Answer {
  Answer { cell, question: "Q", session: 1, typed, note, is_unsure }
}

// The picked words are those with a star before them, as in "qayna *purirqani.".
pub fn picked(cell: Cell, starred: Str, note: Str = "") -> Answer {
  var picks = List<Int>()
  for position, word in starred.words().list() {
    if word.starts_with("*") { picks.push(position) }
  }

  Answer { ..said(cell, starred.replace("*", ""), note: note), picks }
}

pub fn notebook_with(meanings: [Str], answers: List<Answer>) -> Notebook {
  after_one_session(Cover { language: "Quechua", speaker: "Rosa" }, plan_of(meanings), answers)
}

pub const past_template = `How would you say “Yesterday {person} {verb}”?`

// Walk and sing, in the past alone, so six forms in all.
pub fn past_notebook(answers: List<Answer> = []) -> Notebook {
  tenses: List<Tense> = [Tense { name: "past", templates: [past_template] }]
  plan = Plan { ..plan_of(["walk", "sing"]), tenses }
  after_one_session(Cover { language: "Quechua", speaker: "Rosa Quispe" }, plan, answers)
}

// It's read from JSON, since the rules don't let a caller choose what's asked.
pub fn after_one_session(cover: Cover, plan: Plan, answers: List<Answer>) -> Notebook {
  text = json.fill(
    `{"cover":?,"plan":?,"sessions":["2027-01-05T15:00:00Z"],"record":{"answers":?}}`,
    cover,
    plan,
    answers,
  )
  json.try_decode<Notebook>(text) else panic("the sample is a notebook")
}
