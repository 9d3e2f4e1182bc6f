// Everything that's known about one form, and what can be marked on it between sessions.
import widgets/dialog
import ../library { open_library }
import ../rules/cell { Cell, Scope }
import ../rules/notebook { Notebook }
import ../rules/pattern { Departure }
import ../rules/record { Answer }
import ../rules/sentence { pieces_of }
import ../rules/survey { Finding }
import ./words { Words }

pub action ask_to_decline(library: open_library, id: Text, scope: Scope) {
  skip if running

  if await confirm_decline(scope) { library.change(id, :decline(scope)) }
}

// The speaker may see this, so it's given no answer to show.
pub fn confirm_decline(scope: Scope) -> Bool {
  title = match scope {
    :form(cell) => "Never ask for {cell.label()} again?"
    :verb(meaning) => "Never ask about ‘{meaning}’ again?"
  }

  detail = "This can’t be undone. Any answers so far are kept."
  await dialog.confirm(title, detail: detail, accept: "Never ask again", is_destructive: true)
}

pub view Details(
  library: open_library,
  id: Str,
  notebook: Notebook,
  cell: Cell,
  finding: Finding,
  on.close,
) {
  live record = notebook.record

  <dialog.Dialog aria-label={cell.label()} on.close={on.close()}>
    <div class="stack details">
      <hgroup>
        <h2>{cell.label()}</h2>
        <p class="standing">
          "{finding.standing.label()}."
          if finding.departure is some(how) { " " <Hint departure={how}/> }
        </p>
      </hgroup>
      for position, answer in @record.answers key position {
        if answer.cell != cell { continue }
        <Given library={library} id={id} position={position} answer={answer}/>
      }
      if finding.standing.is_settled() {
        <small class="muted">"To have it asked again, mark its latest answer as unsure."</small>
      }
      <label>
        <input
          type="checkbox"
          checked={@record.is_private(cell)}
          disabled={@record.is_private_verb(cell.verb)}
          on.change={library.change(id, :set_private(:form(cell), checked))}
        />
        "Keep this form out of exports"
      </label>
      <div class="row">
        if finding.standing != :declined {
          <button on.click={ask_to_decline(library, id, :form(cell))}>"Speaker declines"</button>
        }
        <button class="primary end" autofocus on.click={on.close()}>"Done"</button>
      </div>
    </div>
  </dialog.Dialog>
}

view Hint(departure: Departure) {
  match departure {
    :expected(form) => {
      "The other verbs would suggest " <span class="form">{form}</span> "."
    }
    :other_stem => "It looks unlike the rest of this verb."
  }
}

// One answer, and what can be put right in it. A brief one has just its picks and its slip box.
pub view Given(
  library: open_library,
  id: Str,
  position: Int,
  answer: Answer,
  is_brief: Bool = false,
) {
  <article class="given" class.slip={answer.is_slip} aria-label="The answer {answer.typed}">
    <p class="form" dir="auto">
      for place, piece in pieces_of(answer.typed, answer.picks) key place {
        if piece.is_picked { <mark>{piece.text}</mark> } else { {piece.text} }
      }
    </p>
    if answer.omission is none {
      <Words
        typed={answer.typed}
        picks={answer.picks}
        on.pick={library.change(id, :set_picks(position, value))}
      />
    } else {
      <p class="muted">
        "Its sentence reads “[withheld]” in the file that this notebook came from."
      </p>
    }
    if not is_brief {
      if not answer.note.is_blank() { <p>{answer.note}</p> }
      <small class="muted">"Session {answer.session}: {answer.question}"</small>
    }
    <div class="row">
      if not is_brief {
        <label>
          <input
            type="checkbox"
            checked={answer.is_unsure}
            on.change={library.change(id, :set_unsure(position, checked))}
          />
          "Unsure"
        </label>
      }
      <label>
        <input
          type="checkbox"
          checked={answer.is_slip}
          on.change={library.change(id, :set_slip(position, checked))}
        />
        "My typing slip"
      </label>
    </div>
  </article>
}
