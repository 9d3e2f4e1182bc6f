// All the work with one speaker: the plan, the record and the sessions.
import json { Json }
import ./cell { Cell, Scope, Subject }
import ./order
import ./plan { Plan, Refusal }
import ./record { Entry, Prompt, Record, keeps_answers, keeps_declines }
import ./session { Minutes, Session }
import ./survey { Survey }

pub data Cover {
  language: Text,
  speaker: Text = "",
  is_speaker_private: Bool = false,
  // Letters that the keyboard lacks, with spaces between them.
  letters: Text = "",
}

pub Cover is Json

pub fn Cover.title(self) -> Text {
  if @speaker.is_empty() { @language } else { "{@language} with {@speaker}" }
}

pub fn Cover.public_part(self) -> Cover {
  Cover { ..self, speaker: if @is_speaker_private { "" } else { @speaker } }
}

pub type Reply = answered(Entry) | skipped | declined(scope: Scope, is_private: Bool)

// The time and the chance that a step depends on, which the page passes in.
pub data Occasion { now: Moment, seed: Int }

pub type Notebook {
  pub cover: Cover,
  pub plan: Plan,
  pub readonly record: Record = Record(),
  // When each session began. An answer's `session` counts these from 1.
  pub readonly sessions: List<Moment> = [],
  pub readonly current: Session? = none,
}
  claim every method {
    keeps_answers(old @record, @record) and keeps_declines(old @record, @record)
  }

pub Notebook is Json

pub fn Notebook.new(take cover: Cover, take plan: Plan) -> Notebook { Notebook { cover, plan } }

pub fn Notebook.survey(self) -> Survey { Survey(@plan, @record) }

pub fn Notebook.begin(edit self, minutes: Minutes, occasion: Occasion) {
  if @current is not none { return }
  @current = Session(occasion.now, minutes)
  @sessions.push(occasion.now)
  @advance(occasion)
}

// Puts the next question, unless one is already waiting for its answer.
pub fn Notebook.advance(edit self, occasion: Occasion) {
  // No question is put once the agreed time is up.
  claim if (old @current) is some(session) and occasion.now >= session.ends {
    identical(self, old self)
  }

  // A question's words come from the plan alone.
  claim if (old @record.prompt) is none and @record.prompt is some(prompt) {
    @plan.questions(prompt.cell).has(prompt.question)
  }

  claim identical(@record.answers, old @record.answers)
  claim identical(@record.private, old @record.private)

  if @record.prompt is not none { return }
  session = @current else return
  phase = session.phase(occasion.now)
  cell = order.choose(@survey(), @record, session, phase, occasion.seed) else return
  question = @question_for(cell, occasion.seed) else return
  @record.ask(Prompt { cell, question })
  if edit @current is some(current) { current.asked.push(cell) }
}

pub fn Notebook.question_for(self, cell: Cell, seed: Int) -> Text? {
  pick_question(@plan.questions(cell), @record.last_question(cell), seed)
}

// A recheck is put in other words than last time, if the plan has any.
fn pick_question(questions: [Text], last: Text?, seed: Int) -> Text? {
  claim if result is some(question) { questions.has(question) }
  claim if questions.any(question => question != last) {
    result is some(question) and question != last
  }

  fresh = questions.filter(question => question != last)
  if fresh.is_empty() { questions.first() } else { fresh[seed.floor_mod(fresh.size)] }
}

// `seen` is the prompt that was on the screen. If another tab has moved on since, nothing happens,
// so that an answer is never filed under a different question.
pub fn Notebook.reply(edit self, seen: Prompt, reply: Reply, occasion: Occasion) {
  claim if old @record.prompt != seen { identical(self, old self) }
  claim if old @record.prompt == seen and reply is :answered(entry) {
    @record.answers.last() is some(kept) and kept.form == entry.form and kept.cell == seen.cell
  }

  claim if old @record.prompt == seen and reply is :declined(scope, _) {
    @record.declined.has(scope)
  }

  claim if old @record.prompt == seen and reply is :declined(scope, true) {
    @record.private.has(scope)
  }

  claim every scope in old @record.private { @record.private.has(scope) }

  if @record.prompt != seen { return }
  match reply {
    :answered(entry) => @record.answer(entry, @sessions.size)
    :skipped => if edit @current is some(current) { current.skipped.push(seen.cell) }
    :declined(scope, is_private) => {
      @record.decline(scope)
      if is_private { @record.set_private(scope, true) }
    }
  }

  @record.withdraw_prompt()
  @advance(occasion)
}

pub fn Notebook.extend(edit self, occasion: Occasion) {
  if edit @current is some(current) { current.extend(occasion.now) }
  @advance(occasion)
}

// A session in which nothing was answered isn't counted.
pub fn Notebook.end(edit self) {
  if @current.take() is none { return }
  @record.withdraw_prompt()
  if @record.answers.last()?.session != @sessions.size { _ = @sessions.pop() }
}

pub fn Notebook.decline(edit self, scope: Scope) { @record.decline(scope) }

pub fn Notebook.set_private(edit self, scope: Scope, is_private: Bool) {
  claim @record.private.has(scope) == is_private

  @record.set_private(scope, is_private)
}

pub fn Notebook.set_unsure(edit self, position: Int, is_unsure: Bool) {
  @record.set_unsure(position, is_unsure)
}

pub fn Notebook.set_slip(edit self, position: Int, is_slip: Bool) {
  @record.set_slip(position, is_slip)
}

pub type Part = verb(Text) | subject(Subject) | tense(Text)

fn Part.has(self, cell: Cell) -> Bool {
  match self {
    :verb(meaning) => cell.verb == meaning
    :subject(subject) => cell.subject == subject
    :tense(name) => cell.tense == name
  }
}

// A part of the plan has to stay once the speaker has said anything about it. Otherwise its answers
// would be hidden, and what was declined could be added again under another spelling.
pub fn Notebook.is_in_use(self, part: Part) -> Bool {
  @record.answers.any(answer => part.has(answer.cell))
    or (@record.declined + @record.private).any(scope => match scope {
      :form(cell) => part.has(cell)
      :verb(meaning) => part == :verb(meaning)
    })
}

pub fn Notebook.remove(edit self, part: Part) {
  if @is_in_use(part) {
    fail Refusal { reason: "That has been asked about, so it has to stay." }
  }

  match part {
    :verb(meaning) => @plan.verbs.retain(verb => verb.meaning != meaning)
    :subject(subject) => @plan.pronouns.retain(pronoun => pronoun.subject != subject)
    :tense(name) => @plan.tenses.retain(tense => tense.name != name)
  }
}

// A copy with nothing private in it, and no session under way.
pub fn Notebook.public_part(self) -> Notebook {
  verbs = @plan.verbs.filter(verb => not @record.is_private_verb(verb.meaning))
  Notebook {
    cover: @cover.public_part(),
    plan: Plan { ..@plan, verbs },
    record: @record.public_part(),
    sessions: @sessions,
  }
}
