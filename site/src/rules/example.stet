// An example notebook, and a pretend speaker to practice with. The forms follow Southern Quechua,
// but the speaker and her hesitations are made up.
import ./cell { Cell }
import ./change { Reply }
import ./cover { Cover }
import ./notebook { Notebook, Occasion, between_sessions }
import ./record { Entry }
import ./starter

const first_session_size = 82
const seed = 1

table stem(meaning: Str) -> Str? {
  "walk"  => "puri"
  "sing"  => "taki"
  "work"  => "llamkʼa"
  "speak" => "rima"
  "dream" => "musqu"
  else    => none
}

fn ending(cell: Cell) -> Text? {
  (present, future) = match cell.subject.gloss() {
    "1SG" => ("ni", "saq")
    "2SG" => ("nki", "nki")
    "3SG" => ("n", "nqa")
    "1PL.INCL" => ("nchik", "sunchik")
    "1PL.EXCL" => ("yku", "saqku")
    "2PL" => ("nkichik", "nkichik")
    "3PL" => ("nku", "nqaku")
    else => return none
  }

  match cell.tense {
    "present" => present
    "past" => "rqa{present}"
    "future" => future
    else => none
  }
}

// She gives a few forms in a sentence, which ends with its verb.
table opening(label: Str) -> Str? {
  "walk, 1SG, past" or "work, 1SG, past"       => "Qayna ñuqa"
  "walk, 3SG, future" or "speak, 3SG, future"  => "Paqarin pay"
  "sing, 2SG, present" or "sing, 3PL, present" => "Sapa pʼunchaw"
  else                                         => none
}

// What the pretend speaker says when she's asked for a form now. It's none for one that she doesn't
// know. She keeps to bare verbs unless the plan would pick the verb out of her sentence.
pub fn practice_reply(notebook: Notebook, cell: Cell) -> Entry? {
  bare = try bare_reply(notebook, cell)
  place = notebook.plan.verb_place
  typed = if place == :last_word and opening(cell.label()) is some(words) {
    "{words} {bare.typed}."
  } else {
    bare.typed
  }

  Entry { ..bare, typed, picks: place.picks_in(typed) }
}

fn bare_reply(notebook: Notebook, cell: Cell) -> Entry? {
  is_first_time = notebook.record.forms(cell).is_empty()
  regular = "{try stem(cell.verb)}{try ending(cell)}"
  match cell.label() {
    "sing, 1SG, past" if is_first_time => Entry { typed: "takirani" }
    "speak, 2PL, present" if is_first_time => Entry { typed: "rimankichis", is_unsure: true }
    "work, 3PL, future" | "speak, 1PL.EXCL, past" if is_first_time => Entry {
      typed: regular,
      is_unsure: true,
    }
    "walk, 1PL.INCL, future" if is_first_time => Entry {
      typed: "purisun",
      note: "Also “let’s walk”.",
    }
    "walk, 1PL.INCL, future" => Entry { typed: "purisun" }
    else => Entry { typed: regular }
  }
}

// It has had one session, yesterday, which is played through the same rules as a real one.
pub fn notebook(now: Moment) -> Notebook {
  var plan = starter.quechua_plan()
  plan.verbs.extend([starter.english_verb("dream", "dreamed"), starter.english_verb("die", "died")])
  plan.verb_place = :last_word
  var example =
    Notebook(Cover { language: "Quechua", speaker: "Rosa", letters: starter.letters }, plan)
  example.apply(:set_private(:verb("dream"), true), between_sessions)
  example.apply(:begin(45), Occasion { now: now - 24h, seed })
  for turn in 1..=first_session_size {
    prompt = copy (example.record.prompt else break)
    reply: Reply = match practice_reply(example, prompt.cell) {
      some(entry) => :answered(entry)
      none => :declined(:verb(prompt.cell.verb), false)
    }

    example.apply(:reply(prompt, reply), Occasion { now: now - 24h, seed: seed + turn })
  }

  example.apply(:end, between_sessions)
  example
}

test "the example has something of each kind to show" {
  example = notebook(Moment.epoch())
  expect example.record.answers.count(it => it.typed != it.form()) >= 3
  survey = example.survey()
  expect survey.count(it => it == :declined) == 21
  expect survey.count(it => it == :confirmed) > 0
  expect survey.count(it => it is :due(_)) > 1
  expect survey.count(it => it == :open) > 20
}
