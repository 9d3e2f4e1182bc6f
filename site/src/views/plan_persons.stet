// The rows of each table.
import widgets/toasts
import ../library { open_library }
import ../rules/cell { Number, Person, Subject }
import ../rules/notebook { Notebook }
import ./plan_parts { Problem, RemoveButton }
import ./typing { LeaveGuard, SavedField }

pub view Persons(library: open_library, id: Str, notebook: Notebook) {
  fn reword(subject: Subject, words: Str) {
    library.change(id, :edit_plan(:set_pronoun_words(subject, words))) catch refusal {
      toasts.show(refusal.reason)
    }
  }

  <section class="card stack">
    <hgroup><h2>"Persons"</h2><p>"Each has the words for a template’s \{person} slot."</p></hgroup>
    <ul class="list persons">
      for pronoun in notebook.plan.pronouns key pronoun.subject {
        gloss = pronoun.subject.gloss()
        <li>
          <strong>{gloss}</strong>
          <SavedField
            aria-label="Words for {gloss}"
            text={pronoun.words}
            on.save={reword(pronoun.subject, value)}
          />
          <RemoveButton
            library={library}
            id={id}
            notebook={notebook}
            part={:subject(pronoun.subject)}
            name={gloss}
          />
        </li>
      }
    </ul>
    <NewPerson library={library} id={id}/>
  </section>
}

view NewPerson(library: open_library, id: Str) {
  var person = Person.first
  var number = Number.singular
  var kind = ""
  var words = ""
  var problem: Text? = none

  fn add() {
    subject = Subject { person: @person, number: @number, kind: @kind.trim() }
    library.change(id, :edit_plan(:add_pronoun(subject, @words))) catch refusal {
      @problem = refusal.reason
      return
    }

    (@kind, @words, @problem) = ("", "", none)
  }

  <form class="row adder" autocomplete="off" on.submit={add()}>
    <select aria-label="Person" value={edit @person}>
      for choice in Person.all { <option value={choice.name}>{choice.label}</option> }
    </select>
    <select aria-label="Number" value={edit @number}>
      for choice in Number.all { <option value={choice.name}>{choice.name}</option> }
    </select>
    <input aria-label="Kind" placeholder="Kind, if any: incl, fem…" value={edit @kind}/>
    <input aria-label="Words" placeholder="Words, such as we two" value={edit @words}/>
    <button>"Add person"</button>
  </form>
  <LeaveGuard has_unsaved={not (@kind.is_blank() and @words.is_blank())}/>
  <Problem reason={@problem}/>
}
