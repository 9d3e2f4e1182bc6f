// All the work with one speaker: the plan, the record and the sessions.
import json { Json }
import ./cell { Cell, Scope, likeness }
import ./change { Change, Reply }
import ./cover { Cover }
import ./order
import ./plan { Part, Plan, Refusal, is_in_part }
import ./record { Prompt, Record, is_as_entered, keeps_answers, keeps_declines, keeps_marks }
import ./sentence { picks_fit }
import ./session { Minutes, Session }
import ./survey { Survey }

part notebook/steps

// The time and the chance that a step depends on, which the page passes in.
pub data Occasion { now: Moment, seed: Int }

// For a change that leaves no session under way, and so depends on neither.
pub const between_sessions = Occasion { now: Moment.epoch(), seed: 0 }

pub type Notebook {
  pub readonly cover: Cover,
  pub readonly plan: Plan,
  pub readonly record: Record = Record(),
  // When each session began. An answer's `session` counts these from 1.
  pub readonly sessions: List<Moment> = [],
  pub readonly current: Session? = none,
}
  claim every method {
    keeps_answers(old @record, @record) and keeps_declines(old @record, @record)
  }
  // `apply` claims which of its changes may lift a private mark.
  claim every method except [apply] { keeps_marks(old @record, @record) }
  // No name is ever forgotten, since the private mark covers them all.
  claim every method {
    every name in (old @cover).names() { @cover.names().has(name) }
  }
  claim every method { keeps_in_plan(old @record, old @plan, @plan) }
  claim every method {
    if (old @plan).has_templates() { @plan.has_templates() }
  }

pub Notebook is Json

// Whatever has been answered, declined or marked private stays in the plan, and so in the tables.
spec fn keeps_in_plan(record: Record, was: Plan, now: Plan) -> Bool {
  (every answer in record.answers { now.has(answer.cell) or not was.has(answer.cell) })
    and every scope in record.declined + record.private {
      match scope {
        :form(cell) => now.has(cell) or not was.has(cell)
        :verb(meaning) => now.has_verb(meaning) or not was.has_verb(meaning)
      }
    }
}

spec fn asked_in(session: Session?) -> [Cell] {
  if session is some(it) { it.asked } else { [] }
}

// A new or an unsure form that the session has time for. This is read from the answers themselves,
// with no help from a survey.
spec fn Notebook.could_ask(self, cell: Cell, now: Moment) -> Bool {
  @current is some(session)
    and now < session.ends
    and @plan.has(cell)
    and order.is_free(cell, @record, session)
    and match @record.said_for(cell).last() {
      some(latest) => latest.is_unsure
      none => now < session.winds_down
    }
}

// No unsure form is less like `previous`, and in a plan of up to seven verbs no new form is either.
// In a longer plan it still has another verb, if any of those has.
spec fn Notebook.is_least_like(self, cell: Cell, previous: Cell, now: Moment) -> Bool {
  every other: Cell {
    if @could_ask(other, now) and (@plan.verbs.size < 8 or not @record.said_for(other).is_empty()) {
      likeness(cell, previous) <= likeness(other, previous)
    } else if @could_ask(other, now) {
      cell.verb != previous.verb or other.verb == previous.verb
    }
  }
}

pub fn Notebook.new(take cover: Cover, take plan: Plan) -> Notebook { Notebook { cover, plan } }

// This is for the copy that sharing.stet makes, and package.stet lets nothing else use it.
pub fn Notebook.from_parts(
  take cover: Cover,
  take plan: Plan,
  take record: Record,
  take sessions: List<Moment>,
) -> Notebook {
  Notebook { cover, plan, record, sessions }
}

pub fn Notebook.survey(self) -> Survey {
  claim result.describes(@plan, @record)

  Survey(@plan, @record)
}

// The one way that other modules can change a notebook.
pub fn Notebook.apply(edit self, change: Change, occasion: Occasion) {
  spec was = old @record

  // Only a change to the plan can be refused.
  claim if fails { change is :edit_plan(_) | :remove(_) }

  // The plan and the cover change only when that's asked for, and a refused change leaves them.
  claim (succeeds and change is :edit_plan(_) | :remove(_)) or @plan == old @plan
  claim change is :edit_cover(_) or @cover == old @cover

  // Only a removal takes forms out of the plan, and it takes just those of the part that it names.
  claim every cell: Cell {
    if (old @plan).has(cell) {
      @plan.has(cell) == not (succeeds and change is :remove(part) and is_in_part(cell, part))
    }
  }

  // A private mark is lifted only by the change that names it.
  claim every scope in was.private {
    @record.private.has(scope) or change == :set_private(scope, false)
  }

  claim if old @cover.is_speaker_private {
    @cover.is_speaker_private or change == :edit_cover(:is_speaker_private(false))
  }

  // A mark or a refusal is in the record as soon as it's made, and none is made unasked.
  claim every scope: Scope {
    if not was.private.has(scope) {
      @record.private.has(scope)
        == (change == :set_private(scope, true)
          or (change is :reply(seen, reply)
            and was.prompt == seen
            and reply == :declined(scope, true)))
    }
  }

  claim if change is :set_private(scope, is_private) { @record.private.has(scope) == is_private }
  claim if change is :edit_cover(:is_speaker_private(is_private)) {
    @cover.is_speaker_private == is_private
  }

  claim every scope: Scope {
    if not was.declined.has(scope) {
      @record.declined.has(scope)
        == (change == :decline(scope)
          or (change is :reply(seen, :declined(named, _))
            and was.prompt == seen
            and named == scope))
    }
  }

  // Declining the form that was just answered leaves the question that's waiting.
  claim if was.answers.last() is some(last) and change == :decline(:form(last.cell)) {
    was.prompt is none or @record.prompt == was.prompt
  }

  // The only answer that's ever added is the one that was entered for the question on the screen.
  claim if change is :reply(seen, :answered(entry)) and was.prompt == seen {
    @record.answers.size == was.answers.size + 1
      and is_as_entered(@record.answers[was.answers.size], seen, entry, old @sessions.size)
  } else {
    @record.answers.size == was.answers.size
  }

  // An answer's flags change only when that's asked for.
  claim every i, answer in was.answers {
    @record.answers[i].is_unsure
      == if change is :set_unsure(position, is_unsure) and position == i {
        is_unsure
      } else {
        answer.is_unsure
      }
  }

  claim every i, answer in was.answers {
    @record.answers[i].is_slip
      == if change is :set_slip(position, is_slip) and position == i {
        is_slip
      } else {
        answer.is_slip
      }
  }

  // So do its picks. A change to the plan, in particular, leaves every form as it was.
  claim every i, answer in was.answers {
    @record.answers[i].picks
      == if change is :set_picks(position, picks)
          and position == i
          and answer.omission is none
          and picks_fit(answer.typed, picks) {
            picks
          } else {
            answer.picks
          }
  }

  // A session lasts as long as was agreed, and its last tenth, up to five minutes, winds down.
  claim if (old @current) is none {
    if change is :begin(minutes) {
      @current is some(session)
        and session.ends == occasion.now + 1m * minutes
        and session.winds_down == session.ends - min(6s * minutes, 5m)
        and session.skipped.is_empty()
        and @sessions == old @sessions + [occasion.now]
    } else {
      @current is none and @sessions == old @sessions
    }
  }

  // Only agreeing on five more minutes moves its end, and only a skip sets a form aside.
  claim if (old @current) is some(earlier) and change != :end {
    @current is some(session)
      and @sessions == old @sessions
      and if change == :extend {
        session.ends == max(earlier.ends, occasion.now) + 5m
          and session.winds_down == session.ends - 1m
      } else {
        session.ends == earlier.ends and session.winds_down == earlier.winds_down
      }
      and session.skipped
        == if change is :reply(seen, :skipped) and was.prompt == seen {
          earlier.skipped + [seen.cell]
        } else {
          earlier.skipped
        }
  }

  claim if change == :end { @current is none and @record.prompt is none }

  // The form that's being asked for stays in the plan, so that its answer has a place in a table.
  claim if was.prompt is some(prompt) and (old @plan).has(prompt.cell) { @plan.has(prompt.cell) }

  // A new question is for a form of the plan, in the plan's words. It's never put once the time is
  // up, and in the last minutes it's for a form that has an answer already.
  spec is_replied = change is :reply(seen, _) and was.prompt == seen
  claim if @record.prompt is some(prompt) and (is_replied or was.prompt != prompt) {
    @plan.questions(prompt.cell).has(prompt.question)
      and @current is some(session)
      and occasion.now < session.ends
      and (occasion.now < session.winds_down or not @record.said_for(prompt.cell).is_empty())
  }

  // The session notes it as its latest question. It hadn't skipped it, or asked it twice.
  claim if @record.prompt is some(prompt) and (is_replied or was.prompt != prompt) {
    @current is some(session)
      and session.asked == asked_in(old @current) + [prompt.cell]
      and session.asked.count(it => it == prompt.cell) <= 2
      and not session.skipped.has(prompt.cell)
  } else {
    change == :end or asked_in(@current) == asked_in(old @current)
  }

  // It's least like the previous question. `advance` claims that against the other rechecks too.
  claim if @record.prompt is some(prompt) and (is_replied or was.prompt != prompt) {
    if asked_in(old @current).last() is some(previous) {
      @is_least_like(prompt.cell, previous, occasion.now)
    }
  }

  // A correction puts no question, and neither it nor resuming takes away the one that's waiting.
  spec is_correction = change is :set_slip(_, _) | :set_picks(_, _)
  claim if is_correction or (change == :resume and was.prompt is not none) {
    @record.prompt == was.prompt and @current == old @current
  }

  claim if change == :resume and @record.prompt is none { identical(self, old self) }

  // A session has a question waiting whenever there's time left and a form to ask. After a
  // correction, that's so again once it's `resumed`, or at the next change of any other kind.
  claim if succeeds
      and not is_correction
      and @plan.has_templates()
      and @current is some(session)
      and @record.prompt is none {
    not order.has_more(@survey(), @record, session, session.phase(occasion.now))
  }

  // The same, from the speaker's answers alone: it doesn't stop short of a new or an unsure form.
  claim if succeeds and not is_correction and @plan.has_templates() and @record.prompt is none {
    every cell: Cell { not @could_ask(cell, occasion.now) }
  }

  match change {
    :begin(minutes) => @begin(minutes, occasion.now)
    :reply(seen, reply) => @reply(seen, reply)
    :extend => @extend(occasion.now)
    :resume => {}
    :end => @end()
    :decline(scope) => @record.decline(scope)
    :set_private(scope, is_private) => @record.set_private(scope, is_private)
    :set_unsure(position, is_unsure) => @record.set_unsure(position, is_unsure)
    :set_slip(position, is_slip) => @record.set_slip(position, is_slip)
    :set_picks(position, picks) => @record.set_picks(position, picks)
    :edit_cover(how) => @cover.apply(how)
    :edit_plan(how) => @plan.apply(how)
    :remove(part) => @remove(part)
  }

  // Corrections are made with earlier answers on the screen, and moving a pick takes two of them. A
  // question that was put now could be for one of those answers, or for a form that's half mended.
  if change is :set_slip(_, _) | :set_picks(_, _) { return }

  // Most kinds of change can take the question away, or give a finished session another to ask.
  @advance(occasion)
}

// The step that the screen takes when Look back closes. It's none if there's no question to put, so
// that nothing has to be saved.
pub fn Notebook.resumed(self, occasion: Occasion) -> Notebook? {
  // Whatever was corrected, a question is then waiting if there's time left and a form to ask.
  spec is_waiting = (result else self).record.prompt is not none
  claim if @plan.has_templates() and @current is some(session) {
    is_waiting or not order.has_more(@survey(), @record, session, session.phase(occasion.now))
  }

  // The same, from the speaker's answers alone.
  claim if @plan.has_templates() {
    is_waiting or every cell: Cell { not @could_ask(cell, occasion.now) }
  }

  // It's the change `resume` and no more, so all that `apply` claims is true of it.
  claim if result is some(next) {
    @record.prompt is none and next.record.prompt is not none and @after(:resume, occasion) == next
  }

  if @record.prompt is not none { return none }
  next = try @after(:resume, occasion)
  if next.record.prompt is none { none } else { next }
}

// It's none if the change is refused.
pub fn Notebook.after(self, change: Change, occasion: Occasion) -> Notebook? {
  var changed = self
  changed.apply(change, occasion) catch _ { return none }
  changed
}

// A part of the plan has to stay once the speaker has said anything about it, or is about to.
// Otherwise its answers would be hidden, and what was declined could be added again under another
// spelling.
pub fn Notebook.is_in_use(self, part: Part) -> Bool {
  @record.answers.any(answer => is_in_part(answer.cell, part))
    or (@record.prompt is some(prompt) and is_in_part(prompt.cell, part))
    or (@record.declined + @record.private).any(scope => match scope {
      :form(cell) => is_in_part(cell, part)
      :verb(meaning) => part == :verb(meaning)
    })
}

fn Notebook.remove(edit self, part: Part) {
  if @is_in_use(part) {
    fail Refusal { reason: "That has been asked about, so it has to stay." }
  }

  @plan.remove(part)
}
