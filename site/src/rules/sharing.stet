// What may leave the device. Every export is made from a `Shared`, and this is the only file that
// can make one. Patterns and lists are worked out afresh from it, so they can't hint at a private
// form either.
import ./notebook { Notebook }

pub type Shared { pub readonly notebook: Notebook }

pub fn Shared.new(notebook: Notebook) -> Shared {
  spec private = notebook.record.private

  // Nothing that's marked private gets out.
  claim every answer in result.notebook.record.answers {
    not private.has(:form(answer.cell)) and not private.has(:verb(answer.cell.verb))
  }

  claim every verb in result.notebook.plan.verbs { not private.has(:verb(verb.meaning)) }
  claim every scope in result.notebook.record.declined + result.notebook.record.private {
    not private.has(:verb(scope.verb_name()))
  }

  claim every scope in result.notebook.record.declined { not private.has(scope) }
  claim if notebook.cover.is_speaker_private { result.notebook.cover.speaker == "" }
  claim result.notebook.record.prompt is none and result.notebook.current is none

  // Every other answer does, unchanged.
  claim every answer in notebook.record.answers {
    private.has(:form(answer.cell))
      or private.has(:verb(answer.cell.verb))
      or result.notebook.record.answers.has(answer)
  }

  Shared { notebook: notebook.public_part() }
}
