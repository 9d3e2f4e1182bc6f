// Everything that's known about one form, and what can be marked on it between sessions.
import widgets/dialog
import ../library { open_library }
import ../rules/cell { Cell }
import ../rules/notebook { Notebook }
import ../rules/pattern { Departure }
import ../rules/record { Answer }
import ../rules/survey { Finding }
import ./declining
import ./given { Given, SlipBox }

pub view Details(
  library: open_library,
  id: Str,
  notebook: Notebook,
  cell: Cell,
  finding: Finding,
  on.close,
) {
  live record = notebook.record

  <dialog.Dialog aria-label={cell.label()} on.close={on.close()}>
    <div class="stack details">
      <hgroup>
        <h2>{cell.label()}</h2>
        <p class="standing">
          "{finding.standing.label()}."
          if finding.departure is some(how) { " " <Hint departure={how}/> }
        </p>
      </hgroup>
      for position, answer in @record.answers key position {
        if answer.cell != cell { continue }
        <AnswerInFull library={library} id={id} position={position} answer={answer}/>
      }
      if finding.standing.is_settled() {
        <small class="muted">"To have it asked again, mark its latest answer as unsure."</small>
      }
      <label>
        <input
          type="checkbox"
          checked={@record.is_private(cell)}
          disabled={@record.is_private_verb(cell.verb)}
          on.change={library.change(id, :set_private(:form(cell), checked))}
        />
        "Keep this form out of exports"
      </label>
      <div class="row">
        if finding.standing != :declined {
          <button on.click={declining.ask_to_decline(library, id, :form(cell))}>
            "Speaker declines"
          </button>
        }
        <button class="primary end" autofocus on.click={on.close()}>"Done"</button>
      </div>
    </div>
  </dialog.Dialog>
}

view Hint(departure: Departure) {
  match departure {
    :expected(form) => {
      "The other verbs would suggest " <span class="form">{form}</span> "."
    }
    :other_stem => "It looks unlike the rest of this verb."
  }
}

view AnswerInFull(library: open_library, id: Str, position: Int, answer: Answer) {
  <Given library={library} id={id} position={position} answer={answer}>
    if not answer.note.is_blank() { <p>{answer.note}</p> }
    <small class="muted">"Session {answer.session}: {answer.question}"</small>
    <div class="row">
      <label>
        <input
          type="checkbox"
          checked={answer.is_unsure}
          on.change={library.change(id, :set_unsure(position, checked))}
        />
        "Unsure"
      </label>
      <SlipBox library={library} id={id} position={position} answer={answer}/>
    </div>
  </Given>
}
