// All the work with one speaker: the plan, the record and the sessions.
import json { Json }
import ./cell { Cell, Scope, likeness }
import ./change { Change, Reply }
import ./cover { Cover }
import ./order
import ./plan { Part, Plan, Refusal, is_in_part }
import ./record {
  Answer, Prompt, Record, is_as_entered, keeps_answers, keeps_declines, keeps_marks,
}
import ./sentence { picks_fit }
import ./session { Minutes, Session }
import ./survey { Survey }

part notebook/promises, notebook/steps

// The time and the chance that a step depends on, which the page passes in.
pub data Occasion { now: Moment, seed: Int }

// For a change that leaves no session under way, and so depends on neither.
pub const between_sessions = Occasion { now: Moment.epoch(), seed: 0 }

pub type Notebook {
  pub readonly cover: Cover,
  pub readonly plan: Plan,
  pub readonly record: Record = Record(),
  // When each session began. An answer's `session` counts these from 1.
  pub readonly sessions: List<Moment> = [],
  pub readonly current: Session? = none,
}
  claim every method {
    keeps_answers(old @record, @record) and keeps_declines(old @record, @record)
  }
  // `apply` claims which of its changes may lift a private mark.
  claim every method except [apply] { keeps_marks(old @record, @record) }
  // No name is ever forgotten, since the private mark covers them all.
  claim every method {
    every name in (old @cover).names() { @cover.names().has(name) }
  }
  claim every method { keeps_in_plan(old @record, old @plan, @plan) }
  claim every method {
    if (old @plan).has_templates() { @plan.has_templates() }
  }

pub Notebook is Json

// Whatever has been answered, declined or marked private stays in the plan, and so in the tables.
spec fn keeps_in_plan(record: Record, was: Plan, now: Plan) -> Bool {
  (every answer in record.answers { now.has(answer.cell) or not was.has(answer.cell) })
    and every scope in record.declined + record.private {
      match scope {
        :form(cell) => now.has(cell) or not was.has(cell)
        :verb(meaning) => now.has_verb(meaning) or not was.has_verb(meaning)
      }
    }
}

pub fn Notebook.new(take cover: Cover, take plan: Plan) -> Notebook { Notebook { cover, plan } }

// This is for the copy that sharing.stet makes, and package.stet lets nothing else use it.
pub fn Notebook.from_parts(
  take cover: Cover,
  take plan: Plan,
  take record: Record,
  take sessions: List<Moment>,
) -> Notebook {
  Notebook { cover, plan, record, sessions }
}

pub fn Notebook.survey(self) -> Survey {
  claim result.describes(@plan, @record)

  Survey(@plan, @record)
}

// The one way that other modules can change a notebook. notebook/promises.stet spells out its
// claims, under the same headings.
pub fn Notebook.apply(edit self, change: Change, occasion: Occasion) {
  spec was = old self

  // Privacy
  claim lifts_no_other_mark(was, self, change)
  claim adds_just_its_mark(was, self, change)
  claim sets_its_mark(self, change)

  // Refusals
  claim adds_just_its_refusal(was, self, change)
  claim late_refusal_leaves_question(was, self, change)

  // Answers
  claim adds_just_its_answer(was, self, change)
  claim every at, answer in was.record.answers {
    is_corrected_as_asked(answer, @record.answers[at], at, change)
  }

  // Questions
  claim asks_from_plan_in_time(was, self, change, occasion.now)
  claim notes_its_question(was, self, change)
  claim spaces_its_question(was, self, change, occasion.now)
  claim correction_leaves_question(was, self, change)
  claim if change == :resume and @record.prompt is none { identical(self, was) }
  claim if succeeds and not is_correction(change) { goes_on(self, occasion.now) }
  claim if succeeds and not is_correction(change) { leaves_nothing_to_ask(self, occasion.now) }

  // The session's time
  claim begins_as_agreed(was, self, change, occasion.now)
  claim runs_as_agreed(was, self, change, occasion.now)
  claim if change == :end { @current is none and @record.prompt is none }

  // The plan
  claim removes_just_its_part(was.plan, @plan, change, succeeds)
  claim keeps_waiting_form(was, self)

  // The plan and the cover change only when that's asked for. Only a change to the plan can be
  // refused, and then the plan stays as it was.
  claim (succeeds and change is :edit_plan(_) | :remove(_)) or @plan == was.plan
  claim change is :edit_cover(_) or @cover == was.cover
  claim if fails { change is :edit_plan(_) | :remove(_) }

  match change {
    :begin(minutes) => @begin(minutes, occasion.now)
    :reply(seen, reply) => @reply(seen, reply)
    :extend => @extend(occasion.now)
    :resume => {}
    :end => @end()
    :decline(scope) => @record.decline(scope)
    :set_private(scope, is_private) => @record.set_private(scope, is_private)
    :set_unsure(position, is_unsure) => @record.set_unsure(position, is_unsure)
    :set_slip(position, is_slip) => @record.set_slip(position, is_slip)
    :set_picks(position, picks) => @record.set_picks(position, picks)
    :edit_cover(how) => @cover.apply(how)
    :edit_plan(how) => @plan.apply(how)
    :remove(part) => @remove(part)
  }

  // Corrections are made with earlier answers on the screen, and moving a pick takes two of them. A
  // question that was put now could be for one of those answers, or for a form that's half mended.
  if change is :set_slip(_, _) | :set_picks(_, _) { return }

  // Most kinds of change can take the question away, or give a finished session another to ask.
  @advance(occasion)
}

// The step that the screen takes when Look back closes. It's none if there's no question to put, so
// that nothing has to be saved.
pub fn Notebook.resumed(self, occasion: Occasion) -> Notebook? {
  // Whatever was corrected, a question is then waiting if there's time left and a form to ask.
  spec is_waiting = (result else self).record.prompt is not none
  claim if @plan.has_templates() and @current is some(session) {
    is_waiting or not order.has_more(@survey(), @record, session, session.phase(occasion.now))
  }

  // The same, from the speaker's answers alone.
  claim if @plan.has_templates() {
    is_waiting or every cell: Cell { not @could_ask(cell, occasion.now) }
  }

  // It's the change `resume` and no more, so all that `apply` claims is true of it.
  claim if result is some(next) {
    @record.prompt is none and next.record.prompt is not none and @after(:resume, occasion) == next
  }

  if @record.prompt is not none { return none }
  next = try @after(:resume, occasion)
  if next.record.prompt is none { none } else { next }
}

// It's none if the change is refused.
pub fn Notebook.after(self, change: Change, occasion: Occasion) -> Notebook? {
  var changed = self
  changed.apply(change, occasion) catch _ { return none }
  changed
}

// A part of the plan has to stay once the speaker has said anything about it, or is about to.
// Otherwise its answers would be hidden, and what was declined could be added again under another
// spelling.
pub fn Notebook.is_in_use(self, part: Part) -> Bool {
  @record.answers.any(answer => is_in_part(answer.cell, part))
    or (@record.prompt is some(prompt) and is_in_part(prompt.cell, part))
    or (@record.declined + @record.private).any(scope => match scope {
      :form(cell) => is_in_part(cell, part)
      :verb(meaning) => part == :verb(meaning)
    })
}

fn Notebook.remove(edit self, part: Part) {
  if @is_in_use(part) {
    fail Refusal { reason: "That has been asked about, so it has to stay." }
  }

  @plan.remove(part)
}
