// Where a session is begun.
import icons { Icon }
import ../library
import ../rules/notebook { Notebook }
import ../rules/session { Minutes }
import ../rules/survey { Survey }

pub view Overview(id: Str, notebook: Notebook, survey: Survey) {
  <Begin id={id} notebook={notebook}/>
}

view Begin(id: Str, notebook: Notebook) {
  var minutes: Minutes? = 30

  fn begin() {
    agreed = @minutes else return
    occasion = library.occasion()
    library.change(id, it => it.begin(agreed, occasion))
  }

  <form class="card begin" on.submit={begin()}>
    <h2>"Session {notebook.sessions.size + 1}"</h2>
    <p class="muted">
      "Agree on a length with the speaker. The tables are put away until you finish."
    </p>
    <label>"Minutes" <input inputmode="numeric" required value={edit @minutes}/></label>
    <button class="primary"><Icon name={icons.play}/> "Begin the session"</button>
  </form>
}
