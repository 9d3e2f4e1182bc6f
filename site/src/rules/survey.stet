// Where each form stands, worked out afresh from the answers so far.
import unicode
import ./cell { Cell }
import ./pattern { Departure }
import ./plan { Plan }
import ./record { Answer, Record }

pub table Doubt | label: Str {
  unsure        | "Marked as unsure"
  departs       | "Breaks the pattern"
  differs       | "Two answers differ"
}

pub type Standing = open | declined | due(Doubt) | recorded | confirmed | varies

pub data Finding { standing: Standing, departure: Departure? = none }

// It has the plan's cells, in the plan's order.
pub data Survey { findings: Map<Cell, Finding> }

pub fn Standing.is_settled(self) -> Bool { self is :recorded | :confirmed | :varies }

pub fn Standing.is_answered(self) -> Bool { @is_settled() or self is :due(_) }

pub fn Standing.label(self) -> Text {
  match self {
    :open => "Not yet answered"
    :declined => "Declined"
    :due(doubt) => doubt.label
    :recorded => "Given once"
    :confirmed => "Confirmed"
    :varies => "Varies"
  }
}

// An accent can be typed as one character or two, and a stray space isn't speech. Case is left
// alone, since some alphabets use it for different sounds.
fn sounds_same(a: Str, b: Str) -> Bool {
  a == b or unicode.nfc(unicode.trim(a)) == unicode.nfc(unicode.trim(b))
}

// `said` is one form's answers, oldest first.
spec fn is_doubtful(said: [Answer], departs: Bool) -> Bool {
  (said.last() is some(latest) and latest.is_unsure)
    or (said.size == 1 and departs)
    or (said.size == 2 and not sounds_same(said[0].form(), said[1].form()))
}

spec fn fits(standing: Standing, said: [Answer], is_declined: Bool, departs: Bool) -> Bool {
  (standing == :declined) == is_declined
    and (standing == :open) == (said.is_empty() and not is_declined)
    and (standing is :due(_)) == (is_doubtful(said, departs) and not is_declined)
}

// Whether the survey has just the plan's forms, and each stands where its answers put it.
pub spec fn Survey.describes(self, plan: Plan, record: Record) -> Bool {
  (every cell: Cell { @findings.has(cell) == plan.has(cell) })
    and every cell, finding in @findings {
      fits(
        finding.standing,
        record.said_for(cell),
        record.was_refused(cell),
        finding.departure is not none,
      )
    }
}

// A form of the plan that isn't declined, and has no answer but for slips.
pub spec fn is_unanswered(cell: Cell, plan: Plan, record: Record) -> Bool {
  plan.has(cell) and not record.was_refused(cell) and record.said_for(cell).is_empty()
}

// `describes` says which forms these three are true of.
pub spec fn Survey.is_open(self, cell: Cell) -> Bool {
  @findings.get(cell) is some(finding) and finding.standing == :open
}

pub spec fn Survey.is_settled(self, cell: Cell) -> Bool {
  @findings.get(cell) is some(finding) and finding.standing is :recorded | :confirmed | :varies
}

pub spec fn Survey.is_due(self, cell: Cell) -> Bool {
  @findings.get(cell) is some(finding) and finding.standing is :due(_)
}

// `answers` are one form's, oldest first.
pub fn standing_of(answers: [Answer], is_declined: Bool, departs: Bool) -> Standing {
  claim fits(result, answers, is_declined, departs)

  // After three answers, a form is due only if the latest is unsure.
  claim if result is :due(_) { answers.size < 3 or answers[answers.size - 1].is_unsure }

  // A form that's given again, surely, is confirmed, whatever words were around it.
  claim if not is_declined
      and answers.size > 1
      and answers.last() is some(last)
      and not last.is_unsure {
    if every answer in answers { answer.form() == last.form() } { result == :confirmed }
  }

  if is_declined { return :declined }
  latest = answers.last() else return :open
  if latest.is_unsure { return :due(:unsure) }
  if answers.size == 1 {
    return if departs { :due(:departs) } else { :recorded }
  }

  if answers.all(answer => sounds_same(answer.form(), latest.form())) { return :confirmed }
  if answers.size == 2 { :due(:differs) } else { :varies }
}

pub fn Survey.new(plan: Plan, record: Record) -> Survey {
  claim result.describes(plan, record)

  var answers = Map<Cell, List<Answer>>(), latest = Map<Cell, Text>()
  for at, answer in record.answers {
    invariant every cell: Cell {
      (answers.get(cell) else [])
        == record.answers[..at].filter(it => it.cell == cell and not it.is_slip)
    }

    if answer.is_slip { continue }
    answers.get_or_insert(answer.cell, []).push(answer)
    latest[answer.cell] = answer.form()
  }

  departures = pattern.departures(latest)
  var findings = Map<Cell, Finding>()
  cells = plan.cells()
  for at, cell in cells {
    invariant every other: Cell { findings.has(other) == cells[..at].has(other) }
    invariant every other, finding in findings {
      fits(
        finding.standing,
        record.said_for(other),
        record.was_refused(other),
        finding.departure is not none,
      )
    }

    departure = departures.get(cell)
    given = answers.get(cell) else []
    standing = standing_of(given, record.is_declined(cell), departure is not none)
    findings[cell] = Finding { standing, departure }
  }

  Survey { findings }
}

pub fn Survey.finding(self, cell: Cell) -> Finding {
  @findings.get(cell) else Finding { standing: :open }
}

pub fn Survey.cells_where(self, is_wanted: fn(Standing) -> Bool) -> List<Cell> {
  claim every cell: Cell {
    result.has(cell) == (@findings.get(cell) is some(finding) and is_wanted(finding.standing))
  }

  var cells = List<Cell>()
  for cell, finding in @findings {
    if is_wanted(finding.standing) { cells.push(cell) }
  }

  cells
}

pub fn Survey.count(self, is_wanted: fn(Standing) -> Bool) -> Int {
  @findings.count((_, finding) => is_wanted(finding.standing))
}
