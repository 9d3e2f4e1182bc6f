// The answers that the researcher can look back over during a session.
import ./notebook { Notebook }

const max_listed = 8

// Their positions in the record, newest first. A recheck never displays the earlier answer, so the
// answers for the waiting question's form are passed over.
pub fn latest_answers(notebook: Notebook) -> List<Int> {
  record = notebook.record
  var found = List<Int>()
  for position in reverse 0..record.answers.size {
    if found.size == max_listed { break }
    answer = record.answers[position]
    if answer.session == notebook.sessions.size and answer.cell != record.prompt?.cell {
      found.push(position)
    }
  }

  found
}
