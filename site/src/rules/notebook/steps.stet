// The steps of a session, which `Notebook.apply` takes. Its claims cover them, so they claim only
// what it doesn't.
part of notebook

fn Notebook.begin(edit self, minutes: Minutes, now: Moment) {
  if @current is not none { return }
  @current = Session(now, minutes)
  @sessions.push(now)
}

// Puts the next question, unless one is already waiting for its answer.
fn Notebook.advance(edit self, occasion: Occasion) {
  // Each of these three says more than `apply` does. Once the time is up, nothing at all changes.
  claim if (old @current) is some(session) and occasion.now >= session.ends {
    identical(self, old self)
  }

  // No recheck is less like the previous question, whatever put it in doubt. `apply` says that only
  // of the unsure ones.
  claim if (old @record.prompt) is none and @record.prompt is some(prompt) {
    (old @current) is some(session)
      and order.is_well_spaced(
        prompt.cell,
        (old self).survey(),
        old @record,
        session,
        session.phase(occasion.now),
      )
  }

  // The private marks keep their order, which is the one that Export lists them in.
  claim identical(@record.private, old @record.private)

  if @record.prompt is not none { return }
  session = @current else return
  phase = session.phase(occasion.now)
  survey = @survey()
  prove every other, _ in survey.findings { @plan.verbs.map(it => it.meaning).has(other.verb) }
  prove if @plan.verbs.size < 8 { order.is_short(survey) } by {
    order.short_plan(survey, @plan.verbs.map(it => it.meaning))
  }

  prove every other: Cell {
    if @could_ask(other, occasion.now) { order.is_wanted(other, survey, session, phase) }
  }

  cell = order.choose(survey, @record, session, phase, occasion.seed) else return
  prove if session.asked.last() is some(previous) { @is_least_like(cell, previous, occasion.now) }
  question = @question_for(cell, occasion.seed) else return
  @record.ask(Prompt { cell, question })
  if edit @current is some(current) { current.asked.push(cell) }
  prove every other: Cell {
    if @could_ask(other, occasion.now) { (old self).could_ask(other, occasion.now) }
  }
}

pub fn Notebook.question_for(self, cell: Cell, seed: Int) -> Text? {
  pick_question(@plan.questions(cell), @record.last_question(cell), seed)
}

// A recheck is put in other words than last time, if the plan has any.
fn pick_question(questions: [Text], last: Text?, seed: Int) -> Text? {
  claim (result is none) == questions.is_empty()
  claim if result is some(question) { questions.has(question) }
  claim if questions.any(question => question != last) {
    result is some(question) and question != last
  }

  fresh = questions.filter(question => question != last)
  if fresh.is_empty() { questions.first() } else { fresh[seed.floor_mod(fresh.size)] }
}

// `seen` is the prompt that was on the screen. If the session has moved on since, nothing happens,
// so that an answer is never filed under a different question.
fn Notebook.reply(edit self, seen: Prompt, reply: Reply) {
  // `apply` says what such a reply leaves as it was, one thing at a time. This says it of
  // everything.
  claim if old @record.prompt != seen { identical(self, old self) }

  if @record.prompt != seen { return }
  match reply {
    :answered(entry) => @record.answer(entry, @sessions.size)
    :skipped => if edit @current is some(current) { current.skipped.push(seen.cell) }
    :declined(scope, is_private) => {
      @record.decline(scope)
      if is_private { @record.set_private(scope, true) }
    }
  }

  @record.withdraw_prompt()
}

fn Notebook.extend(edit self, now: Moment) {
  if edit @current is some(current) { current.extend(now) }
}

// A session in which nothing was answered isn't counted.
fn Notebook.end(edit self) {
  @record.withdraw_prompt()
  if @current.take() is none { return }
  if @record.answers.last()?.session != @sessions.size { _ = @sessions.pop() }
}
