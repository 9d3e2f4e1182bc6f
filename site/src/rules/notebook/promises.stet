// What `Notebook.apply` claims, topic by topic. In each, `was` is the notebook before the change,
// and `now` is the notebook after it.
part of notebook

// Privacy

// A private mark is lifted only by the change that names it.
spec fn lifts_no_other_mark(was: Notebook, now: Notebook, change: Change) -> Bool {
  (every scope in was.record.private {
    now.record.private.has(scope) or change == :set_private(scope, false)
  })
    and if was.cover.is_speaker_private {
      now.cover.is_speaker_private or change == :edit_cover(:is_speaker_private(false))
    }
}

// A mark is in the record as soon as it's made, and none is made unasked.
spec fn adds_just_its_mark(was: Notebook, now: Notebook, change: Change) -> Bool {
  every scope: Scope {
    if not was.record.private.has(scope) {
      now.record.private.has(scope)
        == (change == :set_private(scope, true)
          or reply_in(was, change) == Reply.declined(scope, true))
    }
  }
}

// A mark that's ticked or unticked is then just so.
spec fn sets_its_mark(now: Notebook, change: Change) -> Bool {
  match change {
    :set_private(scope, is_private) => now.record.private.has(scope) == is_private
    :edit_cover(:is_speaker_private(is_private)) => now.cover.is_speaker_private == is_private
    else => true
  }
}

// Refusals

// A refusal is in the record as soon as it's made, and none is made unasked.
spec fn adds_just_its_refusal(was: Notebook, now: Notebook, change: Change) -> Bool {
  every scope: Scope {
    if not was.record.declined.has(scope) {
      now.record.declined.has(scope)
        == (change == :decline(scope)
          or (reply_in(was, change) is some(:declined(named, _)) and named == scope))
    }
  }
}

// Declining the form that was just answered leaves the question that's waiting.
spec fn late_refusal_leaves_question(was: Notebook, now: Notebook, change: Change) -> Bool {
  if was.record.answers.last() is some(last) and change == :decline(:form(last.cell)) {
    was.record.prompt is none or now.record.prompt == was.record.prompt
  }
}

// Answers

// The only answer that's ever added is the one that was entered for the question on the screen.
spec fn adds_just_its_answer(was: Notebook, now: Notebook, change: Change) -> Bool {
  count = was.record.answers.size
  if change is :reply(seen, :answered(entry)) and was.record.prompt == seen {
    now.record.answers.size == count + 1
      and is_as_entered(now.record.answers[count], seen, entry, was.sessions.size)
  } else {
    now.record.answers.size == count
  }
}

// An answer's flags and picks change only when that's asked for. A change to the plan, in
// particular, leaves every form as it was.
spec fn is_corrected_as_asked(was: Answer, now: Answer, at: Int, change: Change) -> Bool {
  is_unsure = if change is :set_unsure(position, flag) and position == at {
    flag
  } else {
    was.is_unsure
  }

  is_slip = if change is :set_slip(position, flag) and position == at { flag } else { was.is_slip }
  picks = if change is :set_picks(position, picked)
      and position == at
      and was.omission is none
      and picks_fit(was.typed, picked) {
    picked
  } else {
    was.picks
  }

  now.is_unsure == is_unsure and now.is_slip == is_slip and now.picks == picks
}

// Questions

// A new question is for a form of the plan, in the plan's words. It's never put once the time is
// up, and in the last minutes it's for a form that has an answer already.
spec fn asks_from_plan_in_time(was: Notebook, now: Notebook, change: Change, time: Moment) -> Bool {
  if new_question(was, now, change) is some(prompt) {
    now.plan.questions(prompt.cell).has(prompt.question)
      and now.current is some(session)
      and time < session.ends
      and (time < session.winds_down or not now.record.said_for(prompt.cell).is_empty())
  }
}

// The session notes it as its latest question. It hadn't skipped it, or asked it twice.
spec fn notes_its_question(was: Notebook, now: Notebook, change: Change) -> Bool {
  if new_question(was, now, change) is some(prompt) {
    now.current is some(session)
      and session.asked == asked_in(was.current) + [prompt.cell]
      and session.asked.count(it => it == prompt.cell) <= 2
      and not session.skipped.has(prompt.cell)
  } else {
    change == :end or asked_in(now.current) == asked_in(was.current)
  }
}

// It's least like the previous question. `advance` claims that against the other rechecks too.
spec fn spaces_its_question(was: Notebook, now: Notebook, change: Change, time: Moment) -> Bool {
  if new_question(was, now, change) is some(prompt)
      and asked_in(was.current).last() is some(previous) {
    now.is_least_like(prompt.cell, previous, time)
  }
}

// A correction puts no question, and neither it nor resuming takes away the one that's waiting.
spec fn correction_leaves_question(was: Notebook, now: Notebook, change: Change) -> Bool {
  if is_correction(change) or (change == :resume and was.record.prompt is not none) {
    now.record.prompt == was.record.prompt and now.current == was.current
  }
}

// A session has a question waiting whenever there's time left and a form to ask. After a
// correction, that's so again once it's `resumed`, or at the next change of any other kind.
spec fn goes_on(now: Notebook, time: Moment) -> Bool {
  if now.plan.has_templates() and now.current is some(session) and now.record.prompt is none {
    not order.has_more(now.survey(), now.record, session, session.phase(time))
  }
}

// The same, from the speaker's answers alone: it doesn't stop short of a new or an unsure form.
spec fn leaves_nothing_to_ask(now: Notebook, time: Moment) -> Bool {
  if now.plan.has_templates() and now.record.prompt is none {
    every cell: Cell { not now.could_ask(cell, time) }
  }
}

// The session's time

// A session lasts as long as was agreed, and its last tenth, up to five minutes, winds down.
spec fn begins_as_agreed(was: Notebook, now: Notebook, change: Change, time: Moment) -> Bool {
  if was.current is none {
    if change is :begin(minutes) {
      now.current is some(session)
        and session.ends == time + 1m * minutes
        and session.winds_down == session.ends - min(6s * minutes, 5m)
        and session.skipped.is_empty()
        and now.sessions == was.sessions + [time]
    } else {
      now.current is none and now.sessions == was.sessions
    }
  }
}

// Only agreeing on five more minutes moves its end, and only a skip sets a form aside.
spec fn runs_as_agreed(was: Notebook, now: Notebook, change: Change, time: Moment) -> Bool {
  if was.current is some(earlier) and change != :end {
    now.current is some(session)
      and now.sessions == was.sessions
      and if change == :extend {
        session.ends == max(earlier.ends, time) + 5m and session.winds_down == session.ends - 1m
      } else {
        session.ends == earlier.ends and session.winds_down == earlier.winds_down
      }
      and session.skipped
        == if change is :reply(seen, :skipped) and was.record.prompt == seen {
          earlier.skipped + [seen.cell]
        } else {
          earlier.skipped
        }
  }
}

// The plan

// Only a removal takes forms out of the plan, and it takes just those of the part that it names.
spec fn removes_just_its_part(was: Plan, now: Plan, change: Change, is_accepted: Bool) -> Bool {
  every cell: Cell {
    if was.has(cell) {
      now.has(cell) == not (is_accepted and change is :remove(part) and is_in_part(cell, part))
    }
  }
}

// The form that's being asked for stays in the plan, so that its answer has a place in a table.
spec fn keeps_waiting_form(was: Notebook, now: Notebook) -> Bool {
  if was.record.prompt is some(prompt) and was.plan.has(prompt.cell) { now.plan.has(prompt.cell) }
}

// The terms that those are put in

// It's none unless the change replies to the question that's waiting.
spec fn reply_in(was: Notebook, change: Change) -> Reply? {
  if change is :reply(seen, reply) and was.record.prompt == seen { reply } else { none }
}

// The question that the change has put, if it has put one.
spec fn new_question(was: Notebook, now: Notebook, change: Change) -> Prompt? {
  is_same = reply_in(was, change) is none and now.record.prompt == was.record.prompt
  if is_same { none } else { now.record.prompt }
}

spec fn is_correction(change: Change) -> Bool { change is :set_slip(_, _) | :set_picks(_, _) }

spec fn asked_in(session: Session?) -> [Cell] {
  if session is some(it) { it.asked } else { [] }
}

// A new or an unsure form that the session has time for. This is read from the answers themselves,
// with no help from a survey.
spec fn Notebook.could_ask(self, cell: Cell, now: Moment) -> Bool {
  @current is some(session)
    and now < session.ends
    and @plan.has(cell)
    and order.is_free(cell, @record, session)
    and match @record.said_for(cell).last() {
      some(latest) => latest.is_unsure
      none => now < session.winds_down
    }
}

// No unsure form is less like `previous`, and in a plan of up to seven verbs no new form is either.
// In a longer plan it still has another verb, if any of those has.
spec fn Notebook.is_least_like(self, cell: Cell, previous: Cell, now: Moment) -> Bool {
  every other: Cell {
    if @could_ask(other, now) and (@plan.verbs.size < 8 or not @record.said_for(other).is_empty()) {
      likeness(cell, previous) <= likeness(other, previous)
    } else if @could_ask(other, now) {
      cell.verb != previous.verb or other.verb == previous.verb
    }
  }
}
