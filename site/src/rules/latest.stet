// The answers that the researcher can look back over during a session.
import ./change { Change }
import ./notebook { Notebook, Occasion }

const max_listed = 8

// Their positions in the record, newest first. A recheck never displays the earlier answer, so the
// answers for the waiting question's form are passed over.
pub fn latest_answers(notebook: Notebook) -> List<Int> {
  spec answers = notebook.record.answers
  claim result.size <= 8
  claim every position in result {
    0 <= position < answers.size and answers[position].session == notebook.sessions.size
  }

  claim every later in 1..result.size { result[later] < result[later - 1] }

  // The speaker is never shown what they said before for the form that they're being asked.
  claim if notebook.record.prompt is some(prompt) {
    every position in result { answers[position].cell != prompt.cell }
  }

  // Any other answer of this session is left out only for eight newer ones.
  claim every position, answer in answers {
    answer.session != notebook.sessions.size
      or (notebook.record.prompt is some(prompt) and prompt.cell == answer.cell)
      or result.has(position)
      or (result.size == 8 and position < result[7])
  }

  record = notebook.record
  var found = List<Int>()
  for position in reverse 0..record.answers.size {
    if found.size == max_listed { break }
    answer = record.answers[position]
    if answer.session == notebook.sessions.size and answer.cell != record.prompt?.cell {
      found.push(position)
    }
  }

  found
}

// A correction has the same effect in a session as it has afterward, under Tables.
pub proof fn same_as_under_tables(
  notebook: Notebook,
  change: Change,
  now: Occasion,
  later: Occasion,
) {
  require change is :set_slip(_, _) | :set_picks(_, _)
  claim after_both(notebook, change, :end, now, later)
    == after_both(notebook, :end, change, now, later)
}

fn after_both(
  notebook: Notebook,
  first: Change,
  second: Change,
  now: Occasion,
  later: Occasion,
) -> Notebook? {
  (try notebook.after(first, now)).after(second, later)
}
