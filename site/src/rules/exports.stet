// The files that can be taken away, and the reading of a notebook file. Each is written from a
// `Shared`, which has nothing that's marked private.
import csv
import json
import unicode
import ./agenda
import ./notebook { Notebook, between_sessions }
import ./plan { Refusal }
import ./report
import ./sharing { Shared }

pub table Format | title: Str            | suffix: Str        | purpose: Str {
  tables         | "Tables"              | "tables.html"      | "A page to read, print or send, with the sentences, the notes and the next list."
  agenda         | "Next session’s list" | "next-session.txt" | "What to recheck and what’s left to ask, with no answers on it."
  answers        | "Answers"             | "answers.csv"      | "One row for each answer, for a spreadsheet or a script."
  notebook       | "Notebook file"       | "notebook.json"    | "To open in this page on another device, or to keep as a backup."
}

pub fn file_name(shared: Shared, format: Format) -> Text {
  language = unicode.lower(shared.notebook.cover.language)
  words = unicode.split_where(language, c => not unicode.is_word_char(c))
  (words.filter(word => not word.is_empty()) + [format.suffix]).join("-")
}

pub fn contents(shared: Shared, format: Format) -> Text {
  match format {
    :tables => report.page(shared).text()
    :agenda => agenda_text(shared)
    :answers => answers_csv(shared)
    :notebook => json.encode(shared.notebook)
  }
}

fn agenda_text(shared: Shared) -> Text {
  var text = "{shared.notebook.cover.language}: the next session\n"
  items = agenda.shared_agenda(shared)
  if items.is_empty() { text.add("\nThere is nothing left to ask.\n") }
  for item in items {
    text.add("\n[ ] {item.question}\n    {item.cell.label()}. {item.reason()}.\n")
  }

  text
}

const columns: List<Text> = [
  "session", "meaning", "person", "number", "gloss", "tense", "question", "form", "note", "unsure",
  "typing slip", "sentence",
]

fn answers_csv(shared: Shared) -> Text {
  var out = csv.Writer.for_people(',')
  out.write_row(columns)
  for answer in shared.notebook.record.answers {
    subject = answer.cell.subject
    out.write_row([
      "{answer.session}",
      answer.cell.verb,
      "{subject.person.digit}",
      subject.number.name,
      subject.gloss(),
      answer.cell.tense,
      answer.question,
      answer.form(),
      answer.note,
      yes_or_no(answer.is_unsure),
      yes_or_no(answer.is_slip),
      if answer.omission is none { answer.typed } else { sharing.withheld },
    ])
  }

  // Excel needs this mark to read the file as UTF-8.
  "\u{feff}{out.take_text()}"
}

fn yes_or_no(is_so: Bool) -> Text {
  if is_so { "yes" } else { "no" }
}

// Reads a notebook file, which may have been changed by hand or be something else altogether.
pub fn read_notebook(text: Str) -> Notebook {
  claim if succeeds { result.plan.has_templates() }
  claim if succeeds { result.current is none and result.record.prompt is none }
  claim if succeeds {
    every scope in result.record.private { result.record.declined.has(scope) }
  }

  refusal = Refusal { reason: "That isn’t a notebook file from this page." }
  var notebook = json.try_decode<Notebook>(text) else fail refusal
  if not notebook.plan.is_sound() { fail refusal }
  notebook.apply(:end, between_sessions)

  // The file doesn't say which of its withheld forms were declined, so none of them is asked.
  withheld = copy notebook.record.private
  for at, scope in withheld {
    invariant notebook.current is none and notebook.record.prompt is none
    invariant every earlier in withheld[..at] { notebook.record.declined.has(earlier) }

    notebook.apply(:decline(scope), between_sessions)
  }

  notebook
}
