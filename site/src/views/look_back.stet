// The session's latest answers, to put right in a pause.
import widgets/dialog
import ../library { open_library }
import ../rules/latest { latest_answers }
import ../rules/notebook { Notebook }
import ./given { Given, SlipBox }

// Its words are the same whether or not an answer is left out, so they don't give a recheck away.
pub view LookBack(library: open_library, id: Str, notebook: Notebook, on.close) {
  <dialog.Dialog class="look-back" aria-label="Your latest answers" on.close={on.close()}>
    <header class="row">
      <h2>"Your latest answers"</h2>
      <button class="primary end" autofocus on.click={on.close()}>"Done"</button>
    </header>
    // The list can cover the page's own warning.
    if library.has_failed {
      <p class="alert danger" role="alert">"Your latest changes aren’t saved on this device."</p>
    }
    <ol class="stack">
      for position in latest_answers(notebook) {
        answer = notebook.record.answers[position]
        <li>
          <h3 class="eyebrow">{answer.cell.label()}</h3>
          <Given library={library} id={id} position={position} answer={answer}>
            <div class="row">
              <SlipBox library={library} id={id} position={position} answer={answer}/>
            </div>
          </Given>
        </li>
      }
    </ol>
    <small class="muted">"An answer is never listed while its form is being asked again."</small>
  </dialog.Dialog>
}
