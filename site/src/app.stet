// A fieldwork prompter that leads a researcher through a table of verb forms. The rules are in
// rules/, the saved notebooks in library.stet, and the screens in views/.
import router
import site
import widgets/dialog
import widgets/toasts
import ./downloads
import ./keeping { Keeping }
import ./library { BrowserKeeping, open_library }
import ./views/home { Home }
import ./views/interview { Interview }
import ./views/workspace { Workspace }

// Every file is written by `download`, which is only ever given the copy with nothing private in
// it.
claim never uses Files.download except [downloads.download]
claim never uses Clipboard

// A notebook is erased only after a yes.
claim before open_library.remove(_) { dialog.confirm returned true }

// Fieldwork often has no network, so the page keeps a copy of itself.
const config = site.Config { base: "./", offline: site.Offline { files: ["icon.svg"] } }

with Keeping = BrowserKeeping {}

view Page() {
  if library.turn == :unguarded {
    <p class="alert warning">
      "This browser can’t tell whether the guide is open twice. Use just one tab, or changes may be lost."
    </p>
  }
  match library.turn {
    :asking => <Opening/>
    :waiting => <Waiting/>
    :ours | :unguarded => <Notebooks/>
  }
  <dialog.ConfirmDialog/>
  <toasts.ToastList/>
}

view Opening() {
  <p class="sr-only" role="status">"Opening your notebooks…"</p>
}

view Waiting() {
  <title>"Waiting · Language Interview Guide"</title>
  <main class="waiting stack">
    <h1>"The guide is open in another tab."</h1>
    <p class="muted">"Close that one, and this tab will carry on from what was last saved."</p>
  </main>
}

view Notebooks() {
  live library = open_library()
  live id = router.query("notebook") else ""
  live is_in_session = @library.notebooks.get(@id) is some(open) and open.current is not none

  task keep_for_good {
    run while not @library.notebooks.is_empty() and not @is_in_session

    await keeping.ask_once()
  }

  if @library.has_failed { <Unsaved library={@library}/> }
  if @library.is_loading {
    <Opening/>
  } else if @library.notebooks.get(@id) is some(notebook) {
    if notebook.current is some(session) {
      <Interview library={@library} key={@id} id={@id} notebook={notebook} session={session}/>
    } else {
      <Workspace library={@library} key={@id} id={@id} notebook={notebook}/>
    }
  } else {
    <Home library={@library} is_notebook_missing={not @id.is_empty()}/>
  }
}

view Unsaved(library: open_library) {
  <div class="alert danger row unsaved" role="alert">
    <p>
      "Your latest changes aren’t saved on this device. Keep this tab open, and use no other. Make room and try again, or download the notebook file under Export."
    </p>
    <button on.click={library.save_again()}>"Try again"</button>
  </div>
}
