// What the speaker has said, what they've asked for, and the question that's before them now. The
// promises to the speaker are claims on this type, so nothing else in the page can break them.
import json { Json }
import ./cell { Cell, Scope }
import ./sentence { VerbPlace, form_of, picks_fit, words_of }

// How many other answers have to come between two answers for the same form.
pub const recheck_gap = 3

pub data Prompt { cell: Cell, question: Text }

// What the researcher enters for a prompt.
pub data Entry { typed: Text, picks: List<Int> = [], note: Text = "", is_unsure: Bool = false }
  where picks_fit(typed, picks)

// The picks last until the number of words changes, and then the plan's choice returns.
pub fn Entry.retyped(self, typed: Str, verb_place: VerbPlace) -> Entry {
  claim result == Entry { ..self, typed, picks: result.picks }
  spec count = words_of(typed).size
  claim if count == words_of(@typed).size {
    result.picks == @picks
  } else if count == 0 or verb_place == :whole_answer {
    result.picks.is_empty()
  } else {
    result.picks == [if verb_place == :first_word { 0 } else { count - 1 }]
  }

  has_as_many = words_of(typed).size == words_of(@typed).size
  Entry { ..self, typed, picks: if has_as_many { @picks } else { verb_place.picks_in(typed) } }
}

pub type Omission = withheld

Omission is Json { withheld as "[withheld]" }

pub data Answer {
  cell: Cell,
  question: Text,
  session: Int,
  typed: Text,
  // Which of its words are the form. With none, all that was typed is.
  picks: List<Int> = [],
  // An export leaves out a sentence that has a private word. `typed` is then just its form.
  omission: Omission? = none,
  note: Text = "",
  is_unsure: Bool = false,
  // A slip of the keyboard stays in the record, but doesn't count as something that was said.
  is_slip: Bool = false,
} where picks_fit(typed, picks) and (omission is none or picks.is_empty())

// The saved name dates from when the whole answer was always the form.
pub Answer is Json {
  typed as "form"
  omission as "sentence"
}

pub fn Answer.form(self) -> Text {
  // It's only ever the whole answer, or its own words, which `picks_fit` keeps in order.
  claim if @picks.is_empty() {
    result == @typed
  } else {
    result == @picks.map(pick => words_of(@typed)[pick]).join(" ")
  }

  form_of(@typed, @picks)
}

pub type Record {
  pub readonly answers: List<Answer> = [],
  pub readonly declined: List<Scope> = [],
  pub readonly private: List<Scope> = [],
  pub readonly prompt: Prompt? = none,
}
  // The question on the screen is never one that was declined.
  claim if @prompt is some(prompt) {
    not @declined.has(:form(prompt.cell)) and not @declined.has(:verb(prompt.cell.verb))
  }
  // Nor is it for the same form as any of the last three answers.
  claim if @prompt is some(prompt) {
    every i in 0..@answers.size { @answers[i].cell != prompt.cell or @answers.size - i > 3 }
  }
  claim every method {
    keeps_answers(old self, self) and keeps_declines(old self, self)
  }
  claim every method except [set_private] { keeps_marks(old self, self) }

pub Record is Json

// No answer is ever removed or moved, and nothing in it changes but its two flags and its picks.
pub spec fn keeps_answers(was: Record, now: Record) -> Bool {
  was.answers.size <= now.answers.size and every i in 0..was.answers.size {
    now.answers[i] == Answer {
      ..was.answers[i],
      picks: now.answers[i].picks,
      is_unsure: now.answers[i].is_unsure,
      is_slip: now.answers[i].is_slip,
    }
  }
}

pub spec fn is_as_entered(answer: Answer, prompt: Prompt, entry: Entry, session: Int) -> Bool {
  (answer.cell, answer.question, answer.session) == (prompt.cell, prompt.question, session)
    and (answer.typed, answer.note, answer.is_unsure) == (entry.typed, entry.note, entry.is_unsure)
    and answer.picks == entry.picks
    and answer.omission is none
    and not answer.is_slip
}

// No refusal is ever forgotten.
pub spec fn keeps_declines(was: Record, now: Record) -> Bool {
  every scope in was.declined { now.declined.has(scope) }
}

// No private mark is lifted.
pub spec fn keeps_marks(was: Record, now: Record) -> Bool {
  every scope in was.private { now.private.has(scope) }
}

pub fn Record.new() -> Record { Record {} }

// This is for the copy that sharing.stet makes, and package.stet lets nothing else use it.
pub fn Record.from_parts(
  take answers: List<Answer>,
  take declined: List<Scope>,
  take private: List<Scope>,
) -> Record {
  Record { answers, declined, private }
}

// These three are for the claims, so that those don't share the code's helpers.
pub spec fn Record.said_for(self, cell: Cell) -> [Answer] {
  @answers.filter(answer => answer.cell == cell and not answer.is_slip)
}

pub spec fn Record.was_refused(self, cell: Cell) -> Bool {
  @declined.has(:form(cell)) or @declined.has(:verb(cell.verb))
}

pub spec fn Record.is_among_last_three(self, cell: Cell) -> Bool {
  any i in 0..@answers.size { @answers[i].cell == cell and @answers.size - i <= 3 }
}

pub fn Record.is_declined(self, cell: Cell) -> Bool { cell.is_within(@declined) }

pub fn Record.is_private(self, cell: Cell) -> Bool { cell.is_within(@private) }

pub fn Record.is_private_verb(self, meaning: Str) -> Bool { @private.has(:verb(meaning)) }

// Whether the form was answered so lately that the speaker would just repeat it.
pub fn Record.is_recent(self, cell: Cell) -> Bool {
  @answers[max(0, @answers.size - recheck_gap)..].any(answer => answer.cell == cell)
}

pub fn Record.may_ask(self, cell: Cell) -> Bool {
  claim result == not (@was_refused(cell) or @is_among_last_three(cell))

  not @is_declined(cell) and not @is_recent(cell)
}

pub fn Record.ask(edit self, take prompt: Prompt) {
  proved require @may_ask(prompt.cell)
  claim identical(self, Record { ..old self, prompt: some(old prompt) })

  @prompt = prompt
}

pub fn Record.withdraw_prompt(edit self) { @prompt = none }

// Adds the answer to the prompt, exactly as it was typed, beside any that came before it.
pub fn Record.answer(edit self, entry: Entry, session: Int) {
  claim if (old @prompt) is some(prompt) {
    @answers.size == old @answers.size + 1
      and is_as_entered(@answers[@answers.size - 1], prompt, entry, session)
  } else {
    identical(self, old self)
  }

  Prompt { cell, question } = @prompt.take() else return
  @answers.push(Answer {
    cell,
    question,
    session,
    typed: entry.typed,
    picks: entry.picks,
    note: entry.note,
    is_unsure: entry.is_unsure,
  })
}

// This can't be undone.
pub fn Record.decline(edit self, scope: Scope) {
  claim @declined.has(scope)

  if @prompt is some(prompt) and prompt.cell.is_within([scope]) { @prompt = none }
  if not @declined.has(scope) { @declined.push(scope) }
}

// Privacy belongs to a form and not to one answer, since a recheck would give the same words away.
pub fn Record.set_private(edit self, scope: Scope, is_private: Bool) {
  claim @private.has(scope) == is_private
  claim every other in old @private { other == scope or @private.has(other) }

  @private.retain(other => other != scope)
  if is_private { @private.push(scope) }
}

pub fn Record.set_unsure(edit self, position: Int, is_unsure: Bool) {
  if edit @answers.get(position) is some(answer) { answer.is_unsure = is_unsure }
}

pub fn Record.set_slip(edit self, position: Int, is_slip: Bool) {
  if edit @answers.get(position) is some(answer) { answer.is_slip = is_slip }
}

// Nothing happens if the picks don't fit the answer, or its sentence was withheld.
pub fn Record.set_picks(edit self, position: Int, picks: [Int]) {
  if edit @answers.get(position) is some(answer)
      and answer.omission is none
      and picks_fit(answer.typed, picks) {
    answer.picks = picks
  }
}

// Every form that was given for a cell, in the order that they came. Two that differ by so much as
// a space are both listed.
pub fn Record.forms(self, cell: Cell) -> List<Text> {
  claim every answer in @answers {
    if answer.cell == cell and not answer.is_slip { result.has(answer.form()) }
  }

  // Each is listed once.
  claim every later in 0..result.size {
    every earlier in 0..later { result[earlier] != result[later] }
  }

  claim every form in result {
    any answer in @answers { answer.cell == cell and answer.form() == form }
  }

  var forms = List<Text>()
  for answer in @answers {
    if answer.cell != cell or answer.is_slip { continue }
    form = answer.form()
    if not forms.has(form) { forms.push(form) }
  }

  forms
}

pub fn Record.last_question(self, cell: Cell) -> Text? {
  answer = try @answers.last_where(it => it.cell == cell)
  answer.question
}
