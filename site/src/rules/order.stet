// Chooses what to ask next.
import random
import ./cell { Cell, likeness }
import ./record { Record }
import ./session { Phase, Session }
import ./survey { Survey }

// A long list of verbs is taken a few at a time, so that whole tables come out of each session.
const verbs_at_once = 4

// A recheck is allowed after three answers, but is less noticeable after this many.
const comfortable_gap = 7

// Of the forms that could be asked, it picks one that's least like the last question.
pub fn choose(survey: Survey, record: Record, session: Session, phase: Phase, seed: Int) -> Cell? {
  claim if result is some(cell) { record.may_ask(cell) and not session.is_done_with(cell) }
  claim if phase == :over { result is none }

  if phase == :over { return none }
  cells = candidates(survey, record, session, phase)
  least_like(cells, session.asked.last(), costs(cells, survey, record, session, seed))
}

fn candidates(survey: Survey, record: Record, session: Session, phase: Phase) -> List<Cell> {
  claim every cell in result { record.may_ask(cell) and not session.is_done_with(cell) }

  due = unfinished(survey.cells_where(it => it is :due(_)), session)
  open = unfinished(survey.cells_where(it => it == :open), session)
  wanted = if phase == :working { due + first_verbs(open) } else { due }
  ready = wanted.filter(cell => record.may_ask(cell) and not session.is_done_with(cell))
  if wanted.is_empty() or not ready.is_empty() { return ready }

  // All that's left was answered a moment ago, so settled forms are asked again to make the gap.
  settled = survey.cells_where(it => it.is_settled())
  settled.filter(cell => record.may_ask(cell) and not session.is_done_with(cell))
}

fn unfinished(cells: [Cell], session: Session) -> List<Cell> {
  cells.filter(cell => not session.is_done_with(cell))
}

// The last few verbs are taken together, so that none is left to be asked by itself.
fn first_verbs(cells: [Cell]) -> List<Cell> {
  var verbs = List<Text>()
  for cell in cells {
    if not verbs.has(cell.verb) { verbs.push(cell.verb) }
  }

  if verbs.size >= 2 * verbs_at_once { verbs.truncate(verbs_at_once) }
  cells.filter(cell => verbs.has(cell.verb))
}

// The costs only settle ties between cells that are equally unlike the previous one.
fn least_like(cells: [Cell], previous: Cell?, costs: Map<Cell, Int>) -> Cell? {
  claim (result is none) == cells.is_empty()
  claim if result is some(chosen) { cells.has(chosen) }
  claim if result is some(chosen) and previous is some(last) {
    every other in cells { likeness(chosen, last) <= likeness(other, last) }
  }

  cells.min_by(cell => (previous.map(last => likeness(cell, last)) else 0, costs.get(cell) else 0))
}

// Chance is part of each cost, so that the speaker can't learn the order.
fn costs(
  cells: [Cell],
  survey: Survey,
  record: Record,
  session: Session,
  seed: Int,
) -> Map<Cell, Int> {
  var rng = random.new(seed), found = Map<Cell, Int>()
  for cell in cells {
    is_due = survey.finding(cell).standing is :due(_)
    found[cell] = echo(cell, session) + timing(cell, is_due, record) + rng.below(100)
  }

  found
}

// How much the form is like the two questions before the previous one.
fn echo(cell: Cell, session: Session) -> Int {
  var total = 0
  for (back, weight) in [(2, 20), (3, 8)] {
    if session.asked.get(session.asked.size - back) is some(earlier) {
      total += weight * likeness(cell, earlier)
    }
  }

  total
}

// A recheck holds back at first, and then has a head start over new forms.
fn timing(cell: Cell, is_due: Bool, record: Record) -> Int {
  lately = record.answers[max(0, record.answers.size - comfortable_gap)..]
  if lately.any(answer => answer.cell == cell) { 300 } else if is_due { -70 } else { 0 }
}
