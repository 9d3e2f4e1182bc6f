// A notebook between sessions.
import ../rules/notebook { Notebook }
import ./overview { Overview }
import ./weave { Weave }

pub view Workspace(id: Str, notebook: Notebook) {
  live survey = notebook.survey()

  <title>{notebook.cover.title()}</title>
  <main class="workspace">
    <header class="masthead">
      <div>
        <a class="back" href="?">"← All notebooks"</a>
        <h1>{notebook.cover.title()}</h1>
      </div>
      <Weave plan={notebook.plan} survey={@survey}/>
    </header>
    <Overview id={id} notebook={notebook} survey={@survey}/>
  </main>
}
