import ./agenda { agenda }
import ./sentence { VerbPlace }

pub fn regular(cell: Cell) -> Text {
  "{stem(cell.verb) else panic("she knows it")}{ending(cell) else panic("she knows it")}"
}

pub fn in_a_sentence(cell: Cell, has_pronoun: Bool) -> Text {
  time = match cell.tense {
    "past" => "qayna"
    "future" => "paqarin"
    else => "sapa pʼunchaw"
  }

  pronoun = ["ñuqa ", "qam ", "pay "][Int(cell.subject.person)]
  "{time} {if has_pronoun { pronoun } else { "" }}{regular(cell)}."
}

fn after_long_session(place: VerbPlace, start: Int, speak: fn(Cell, Int) -> Text) -> Notebook {
  var book = Notebook(Cover { language: "Quechua" }, starter.quechua_plan())
  now = Moment.epoch()
  book.apply(:edit_plan(:set_verb_place(place)), Occasion { now, seed: start })
  book.apply(:begin(480), Occasion { now, seed: start })
  loop {
    prompt = copy (book.record.prompt else return book)
    turn = book.record.answers.size
    entry = Entry { typed: "" }.retyped(speak(prompt.cell, turn), place)
    book.apply(:reply(prompt, :answered(entry)), Occasion { now, seed: start + turn + 1 })
  }
}

test "the starting plan takes no more questions in sentences than in bare verbs" {
  start = each(0, 1000, 2001)
  bare = after_long_session(:whole_answer, start, (cell, _) => regular(cell))
  wordy = after_long_session(:last_word, start, (cell, turn) => in_a_sentence(cell, turn % 2 == 0))
  expect wordy.record.answers.map(it => it.cell) == bare.record.answers.map(it => it.cell)
  expect wordy.plan.cells().all(cell => wordy.record.forms(cell) == [regular(cell)])
  expect agenda(wordy, wordy.survey()).is_empty()
}
