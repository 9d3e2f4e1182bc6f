// What may leave the device. Every export is made from a `Shared`, and this is the only file that
// can make one. Patterns and lists are worked out afresh from it, so they can't hint at a private
// form either.
import ./cell { Cell }
import ./cover { Cover }
import ./notebook { Notebook }
import ./plan { Plan }
import ./record { Answer, Record }
import ./secrets { Secrets, has_secret, secrets_of }

pub const withheld = "[withheld]"

pub type Shared {
  pub readonly notebook: Notebook,
  // A recheck is put in other words than last time. Where the last question is withheld, the copy
  // can't tell which those are, so they're chosen beforehand.
  pub readonly next_questions: Map<Cell, Text>,
}

pub fn Shared.new(notebook: Notebook) -> Shared {
  // The copy can always be made, unless memory runs out.
  claim never panics
  claim terminates

  spec private = notebook.record.private

  // Nothing that's marked private gets out.
  claim every answer in result.notebook.record.answers {
    not private.has(:form(answer.cell)) and not private.has(:verb(answer.cell.verb))
  }

  claim every verb in result.notebook.plan.verbs { not private.has(:verb(verb.meaning)) }
  claim every scope in result.notebook.record.declined + result.notebook.record.private {
    not private.has(:verb(scope.verb_name()))
  }

  claim every scope in result.notebook.record.declined { not private.has(scope) }
  claim if notebook.cover.is_speaker_private { result.notebook.cover.speaker == "" }
  claim result.notebook.cover.former_names.is_empty()
  claim result.notebook.record.prompt is none and result.notebook.current is none

  // Nor does a note or a recorded question that has a private word in it.
  spec secrets = secrets_of(notebook)
  claim every answer in result.notebook.record.answers {
    (answer.note == "[withheld]" or not has_secret(answer.note, secrets))
      and (answer.question == "[withheld]" or not has_secret(answer.question, secrets))
  }

  // An answer gives a private word away only if it's in the form itself.
  claim every answer in result.notebook.record.answers {
    if has_secret(answer.typed, secrets) { answer.typed == answer.form() }
  }

  // Every other answer gets out, unchanged but for those two texts and a withheld sentence.
  claim every answer in notebook.record.answers {
    private.has(:form(answer.cell))
      or private.has(:verb(answer.cell.verb))
      or result.notebook.record.answers.has(as_exported(answer, secrets))
  }

  // A private form keeps its mark, so that it's shown as withheld and stays off the list.
  claim every scope in private {
    private.has(:verb(scope.verb_name())) or result.notebook.record.private.has(scope)
  }

  // A declined form is still declined, or is withheld, so the copy's list can't ask for it.
  claim every cell: Cell {
    if notebook.record.was_refused(cell) and result.notebook.plan.has(cell) {
      result.notebook.record.was_refused(cell) or result.notebook.record.private.has(:form(cell))
    }
  }

  // Nothing else is added or reworded, so there's no other place for a private word to hide.
  claim every answer in result.notebook.record.answers {
    any kept in notebook.record.answers { answer == as_exported(kept, secrets) }
  }

  claim every verb in notebook.plan.verbs {
    private.has(:verb(verb.meaning)) or result.notebook.plan.verbs.has(verb)
  }

  claim every verb in result.notebook.plan.verbs { notebook.plan.verbs.has(verb) }
  claim result.notebook.plan == Plan { ..notebook.plan, verbs: result.notebook.plan.verbs }
  claim result.notebook.cover
    == Cover { ..notebook.cover, speaker: result.notebook.cover.speaker, former_names: [] }
  claim notebook.cover.is_speaker_private or result.notebook.cover.speaker == notebook.cover.speaker
  claim result.notebook.sessions == notebook.sessions
  claim every cell, question in result.next_questions {
    notebook.plan.questions(cell).has(question)
  }

  public = public_notebook(notebook)
  var next_questions = Map<Cell, Text>()
  for answer in public.record.answers {
    if answer.question == withheld and notebook.question_for(answer.cell, 0) is some(question) {
      next_questions[answer.cell] = question
    }
  }

  Shared { notebook: public, next_questions }
}

// A copy with nothing private in it, and no session under way.
fn public_notebook(notebook: Notebook) -> Notebook {
  verbs = notebook.plan.verbs.filter(verb => not notebook.record.is_private_verb(verb.meaning))
  Notebook.from_parts(
    public_cover(notebook.cover),
    Plan { ..notebook.plan, verbs },
    public_record(notebook.record, secrets_of(notebook)),
    notebook.sessions,
  )
}

pub fn public_cover(cover: Cover) -> Cover {
  speaker = if cover.is_speaker_private { "" } else { cover.speaker }
  Cover { ..cover, speaker, former_names: [] }
}

// A private form leaves only its mark, so that a table can say that it was withheld, and a private
// verb leaves nothing at all.
fn public_record(record: Record, secrets: Secrets) -> Record {
  claim result.answers == record.answers
    .filter(it => not record.is_private(it.cell))
    .map(it => as_exported(it, secrets))
  claim result.prompt is none
  claim every scope in result.declined {
    not record.private.has(scope) and not record.private.has(:verb(scope.verb_name()))
  }

  claim every scope in result.private {
    record.private.has(scope) and not record.private.has(:verb(scope.verb_name()))
  }

  claim every scope in record.declined {
    result.declined.has(scope)
      or result.private.has(scope)
      or record.private.has(:verb(scope.verb_name()))
  }

  answers = record.answers
    .filter(answer => not record.is_private(answer.cell))
    .map(answer => public_answer(answer, secrets))
  declined = record.declined.filter(
    scope => not record.private.has(scope) and not record.is_private_verb(scope.verb_name())
  )
  private = record.private.filter(scope => not record.is_private_verb(scope.verb_name()))
  Record.from_parts(answers, declined, private)
}

// An exported answer loses its question or its note just if that has a private word, and the words
// around its form just if it has a pick and a private word. It loses no more.
spec fn as_exported(answer: Answer, secrets: Secrets) -> Answer {
  question = if has_secret(answer.question, secrets) { "[withheld]" } else { answer.question }
  note = if has_secret(answer.note, secrets) { "[withheld]" } else { answer.note }
  if answer.picks.size > 0
      and (has_secret(answer.typed, secrets) or has_secret(answer.form(), secrets)) {
    Answer { ..answer, question, note, typed: answer.form(), picks: [], omission: :withheld }
  } else {
    Answer { ..answer, question, note }
  }
}

fn public_answer(answer: Answer, secrets: Secrets) -> Answer {
  claim result == as_exported(answer, secrets)

  // Withholding a sentence leaves its form as it was.
  claim result.form() == answer.form()

  public = Answer {
    ..answer,
    question: public_text(answer.question, secrets),
    note: public_text(answer.note, secrets),
  }

  if not has_private_sentence(answer, secrets) { return public }
  Answer { ..public, typed: answer.form(), picks: [], omission: :withheld }
}

// An answer with no pick is all form, and a form is never withheld.
pub fn has_private_sentence(answer: Answer, secrets: Secrets) -> Bool {
  not answer.picks.is_empty()
    and (has_secret(answer.typed, secrets) or has_secret(answer.form(), secrets))
}

// The whole text goes, since the words around a private one may give it away.
pub fn public_text(text: Str, secrets: Secrets) -> Text {
  if has_secret(text, secrets) { withheld } else { text }
}
