// Chooses what to ask next.
import random
import ./cell { Cell, likeness }
import ./record { Record }
import ./session { Phase, Session }
import ./survey { Survey }

// A long list of verbs is taken a few at a time, so that whole tables come out of each session.
const verbs_at_once = 4

// A recheck is allowed after three answers, but is less noticeable after this many.
const comfortable_gap = 7

// A form could be asked now unless it's declined, among the last three answers, or has been skipped
// or asked twice in this session.
pub spec fn is_free(cell: Cell, record: Record, session: Session) -> Bool {
  not record.was_refused(cell) and not record.is_among_last_three(cell) and has_turn(cell, session)
}

spec fn has_turn(cell: Cell, session: Session) -> Bool {
  not session.skipped.has(cell) and session.asked.count(it => it == cell) < 2
}

// A session is after its rechecks until the time is up, and after new forms until it winds down.
pub spec fn is_wanted(cell: Cell, survey: Survey, session: Session, phase: Phase) -> Bool {
  has_turn(cell, session)
    and ((phase != :over and survey.is_due(cell)) or (phase == :working and survey.is_open(cell)))
}

// Either a wanted form is free, or a settled one is, which can make the gap before it.
pub spec fn has_more(survey: Survey, record: Record, session: Session, phase: Phase) -> Bool {
  any cell, _ in survey.findings {
    is_wanted(cell, survey, session, phase)
      and (is_free(cell, record, session) or any other, _ in survey.findings {
        survey.is_settled(other) and is_free(other, record, session)
      })
  }
}

// Every recheck that's free is on offer. So is every new form that's free, unless the plan is long
// enough to be taken a few verbs at a time.
pub spec fn is_on_offer(
  cell: Cell,
  survey: Survey,
  record: Record,
  session: Session,
  phase: Phase,
) -> Bool {
  is_wanted(cell, survey, session, phase)
    and is_free(cell, record, session)
    and (survey.is_due(cell) or is_short(survey))
}

// Whether its forms are of seven verbs at most.
pub spec fn is_short(survey: Survey) -> Bool {
  any verbs: List<Text> {
    verbs.size < 8 and every cell, _ in survey.findings { verbs.has(cell.verb) }
  }
}

pub proof fn short_plan(survey: Survey, verbs: List<Text>) {
  require verbs.size < 8 and every cell, _ in survey.findings { verbs.has(cell.verb) }
  claim is_short(survey)
}

// No form on offer is less like the session's previous question than this one is.
pub spec fn is_well_spaced(
  cell: Cell,
  survey: Survey,
  record: Record,
  session: Session,
  phase: Phase,
) -> Bool {
  every other: Cell {
    if session.asked.last() is some(previous)
        and is_on_offer(other, survey, record, session, phase) {
      likeness(cell, previous) <= likeness(other, previous)
    }
  }
}

// In a plan of any length, the verb changes from one question to the next whenever it can.
pub spec fn changes_verb(
  cell: Cell,
  survey: Survey,
  record: Record,
  session: Session,
  phase: Phase,
) -> Bool {
  every other: Cell {
    if session.asked.last() is some(previous)
        and is_wanted(other, survey, session, phase)
        and is_free(other, record, session) {
      cell.verb != previous.verb or other.verb == previous.verb
    }
  }
}

// Of the forms that could be asked, it picks one that's least like the last question.
pub fn choose(survey: Survey, record: Record, session: Session, phase: Phase, seed: Int) -> Cell? {
  claim if result is some(cell) { record.may_ask(cell) and not session.is_done_with(cell) }
  claim (result is not none) == has_more(survey, record, session, phase)
  claim if result is some(cell) {
    is_wanted(cell, survey, session, phase) or survey.is_settled(cell)
  }

  claim if result is some(cell) { is_well_spaced(cell, survey, record, session, phase) }
  claim if result is some(cell) { changes_verb(cell, survey, record, session, phase) }

  // A settled form is only asked again when no wanted one is free.
  claim if result is some(cell) and survey.is_settled(cell) {
    every other: Cell {
      not (is_wanted(other, survey, session, phase) and is_free(other, record, session))
    }
  }

  if phase == :over { return none }
  cells = candidates(survey, record, session, phase)
  least_like(cells, session.asked.last(), costs(cells, survey, record, session, seed))
}

fn candidates(survey: Survey, record: Record, session: Session, phase: Phase) -> List<Cell> {
  proved require phase != :over
  claim every cell in result { record.may_ask(cell) and not session.is_done_with(cell) }
  claim every cell in result {
    is_wanted(cell, survey, session, phase) or survey.is_settled(cell)
  }

  claim result.is_empty() == not has_more(survey, record, session, phase)
  claim every cell: Cell {
    result.has(cell) or not is_on_offer(cell, survey, record, session, phase)
  }

  claim every cell: Cell {
    if is_wanted(cell, survey, session, phase) and is_free(cell, record, session) {
      result.has(cell) or has_two_verbs(result)
    }
  }

  claim if result.any(cell => survey.is_settled(cell)) {
    every other: Cell {
      not (is_wanted(other, survey, session, phase) and is_free(other, record, session))
    }
  }

  due = unfinished(survey.cells_where(it => it is :due(_)), session)
  open = unfinished(survey.cells_where(it => it == :open and phase == :working), session)
  fresh = askable(open, record)
  prove every cell in fresh { survey.findings.has(cell) }
  ready = askable(due, record) + first_verbs(fresh)
  prove ready.is_empty()
    or (is_wanted(ready[0], survey, session, phase) and is_free(ready[0], record, session))
  if not ready.is_empty() or (due.is_empty() and open.is_empty()) { return ready }

  // All that's left was answered a moment ago, so settled forms are asked again to make the gap.
  prove is_wanted((due + open)[0], survey, session, phase)
  settled = askable(unfinished(survey.cells_where(it => it.is_settled()), session), record)
  prove settled.is_empty()
    or (survey.is_settled(settled[0]) and is_free(settled[0], record, session))
  settled
}

fn unfinished(cells: [Cell], session: Session) -> List<Cell> {
  cells.filter(cell => not session.is_done_with(cell))
}

fn askable(cells: [Cell], record: Record) -> List<Cell> {
  cells.filter(cell => record.may_ask(cell))
}

spec fn has_two_verbs(cells: [Cell]) -> Bool {
  any one in cells {
    any other in cells { one.verb != other.verb }
  }
}

// The last few verbs are taken together, so that none is left to be asked by itself.
fn first_verbs(cells: [Cell]) -> List<Cell> {
  claim every cell in result { cells.has(cell) }
  claim result.is_empty() == cells.is_empty()
  claim has_two_verbs(result) or every cell in cells { result.has(cell) }
  claim every names: List<Text> {
    if names.size < 8 and every cell in cells { names.has(cell.verb) } {
      every cell in cells { result.has(cell) }
    }
  }

  var verbs = List<Text>()
  for at, cell in cells {
    invariant verbs.size < 2 or verbs[0] != verbs[1]
    invariant every earlier in cells[..at] { verbs.has(earlier.verb) }
    invariant every verb in verbs {
      any other in cells { other.verb == verb }
    }

    if not verbs.has(cell.verb) { verbs.push(cell.verb) }
  }

  prove every names: List<Text> {
    if every cell in cells { names.has(cell.verb) } { verbs.size <= names.size }
  } by {
    pigeonhole(verbs, verb => verb, names)
  }

  if verbs.size >= 2 * verbs_at_once { verbs.truncate(verbs_at_once) }
  cells.filter(cell => verbs.has(cell.verb))
}

// The costs only settle ties between cells that are equally unlike the previous one.
fn least_like(cells: [Cell], previous: Cell?, costs: Map<Cell, Int>) -> Cell? {
  claim (result is none) == cells.is_empty()
  claim if result is some(chosen) { cells.has(chosen) }
  claim if result is some(chosen) and previous is some(last) {
    every other in cells { likeness(chosen, last) <= likeness(other, last) }
  }

  cells.min_by(cell => (previous.map(last => likeness(cell, last)) else 0, costs.get(cell) else 0))
}

// Chance is part of each cost, so that the speaker can't learn the order.
fn costs(
  cells: [Cell],
  survey: Survey,
  record: Record,
  session: Session,
  seed: Int,
) -> Map<Cell, Int> {
  var rng = random.new(seed), found = Map<Cell, Int>()
  for cell in cells {
    is_due = survey.finding(cell).standing is :due(_)
    found[cell] = echo(cell, session) + timing(cell, is_due, record) + rng.below(100)
  }

  found
}

// How much the form is like the two questions before the previous one.
fn echo(cell: Cell, session: Session) -> Int {
  var total = 0
  for (back, weight) in [(2, 20), (3, 8)] {
    if session.asked.get(session.asked.size - back) is some(earlier) {
      total += weight * likeness(cell, earlier)
    }
  }

  total
}

// A recheck holds back at first, and then has a head start over new forms.
fn timing(cell: Cell, is_due: Bool, record: Record) -> Int {
  lately = record.answers[max(0, record.answers.size - comfortable_gap)..]
  if lately.any(answer => answer.cell == cell) { 300 } else if is_due { -70 } else { 0 }
}
