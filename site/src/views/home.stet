// The first screen: what the page is for, and the notebooks on this device.
import browser
import icons { Icon }
import router
import uploads
import widgets/dialog
import widgets/toasts
import ../keeping
import ../library { open_library, example_id }
import ../rules/cover { Cover }
import ../rules/exports
import ../rules/notebook { Notebook }
import ../rules/plan { Plan }
import ../rules/starter
import ./typing { LeaveGuard }
import ./weave { Weave }

pub view Home(library: open_library, is_notebook_missing: Bool) {
  var is_creating = false

  fn open_example() {
    library.add_example()
    router.push("?notebook={example_id}")
  }

  // The file always becomes a new notebook, so an old copy can't undo what was declined since.
  action open_file(file: File) {
    queue if running

    text = await Files.read_text(file) else ""
    notebook = exports.read_notebook(text) catch refusal {
      toasts.show(refusal.reason, kind: :error)
      return
    }

    router.push("?notebook={library.add(notebook)}")
  }

  <title>"Language Interview Guide"</title>
  <main class="home">
    <Warnings library={library} is_notebook_missing={is_notebook_missing}/>
    <header class="hero">
      <div class="stack">
        <p class="eyebrow">"Language Interview Guide"</p>
        <h1>"You listen. The guide keeps track of the table."</h1>
        <p class="lead">
          "Collect verb forms by person, number and tense, one question at a time. The guide mixes the order, comes back quietly to what was doubtful, and winds down when you agreed to stop."
        </p>
        <div class="row">
          <button class="primary" on.click={@is_creating = true}>
            <Icon name={icons.notebook_pen}/>
            "Start a notebook"
          </button>
          <button on.click={open_example()}>"Try the Quechua example"</button>
          <uploads.FileButton
            class="ghost"
            accept=".json"
            multiple={false}
            on.files={for file in value { open_file(file) }}
          >
            "Open a notebook file"
          </uploads.FileButton>
        </div>
      </div>
      <Specimen/>
    </header>
    if not library.notebooks.is_empty() { <Shelf library={library}/> }
    <Promises/>
    if @is_creating {
      <NewNotebook library={library} on.close={@is_creating = false}/>
    }
  </main>
}

view Warnings(library: open_library, is_notebook_missing: Bool) {
  if is_notebook_missing {
    <p class="alert warning">"That notebook isn’t in this browser."</p>
  }
  if library.is_unavailable {
    <p class="alert danger">"This browser won’t let the page save anything."</p>
  }
  if library.unreadable_count > 0 {
    count = library.unreadable_count.with_noun("saved notebook", "saved notebooks")
    <p class="alert danger">
      "This version of the page can’t read {count}. Nothing has been erased."
    </p>
  }
}

view Specimen() {
  <div class="specimen" aria-hidden="true">
    <p class="eyebrow">"walk · 1PL.INCL · past"</p>
    <p class="specimen-question">"How would you say “Yesterday we (you too) walked”?"</p>
    <p class="specimen-answer form">"purirqanchik"</p>
  </div>
}

view Shelf(library: open_library) {
  <section class="stack">
    <h2>"Your notebooks"</h2>
    if keeping.may_be_cleared {
      <p class="alert warning">
        "This browser hasn’t agreed to keep these notebooks for good, so they may be cleared. Download each one’s notebook file under Export. That file leaves out what’s private."
      </p>
    }
    <ul class="shelf">
      for id, notebook in library.notebooks key id { <Spine id={id} notebook={notebook}/> }
    </ul>
  </section>
}

view Spine(id: Str, notebook: Notebook) {
  live survey = notebook.survey()
  live answered = @survey.count(it => it.is_answered())
  live wanted = @survey.count(it => it != :declined)

  <li class="card stack">
    <hgroup>
      <h3>
        <a href="?notebook={id}">{notebook.cover.title()}</a>
        if id == example_id { " " <span class="badge">"Example"</span> }
      </h3>
      <p>
        "{@answered} of {@wanted} forms"
        if notebook.current is not none { ", with a session under way" }
      </p>
    </hgroup>
    <Weave plan={notebook.plan} survey={@survey}/>
  </li>
}

view Promises() {
  <section class="promises" aria-label="Promises to the speaker">
    <Promise icon={icons.shuffle} title="No leading">
      "A recheck never comes right after the original, and never shows the earlier answer."
    </Promise>
    <Promise icon={icons.quote} title="No tidying">
      "When two answers differ, both are kept exactly as you typed them."
    </Promise>
    <Promise icon={icons.hand} title="No pressing">
      "Whatever the speaker declines is never asked again."
    </Promise>
    <Promise icon={icons.lock} title="Private stays here">
      "Your work is saved in this browser, and what’s marked private is in no export."
    </Promise>
  </section>
}

view Promise(icon: icons.Drawing, title: Str, children: view()) {
  <div>
    <h2><Icon name={icon}/>{title}</h2>
    <p class="muted">children()</p>
  </div>
}

view NewNotebook(library: open_library, on.close) {
  var language = ""
  var speaker = ""
  var is_from_starter = true

  fn create() {
    cover = Cover { language: @language.trim(), speaker: @speaker.trim() }
    notebook = if @is_from_starter {
      Notebook(Cover { ..cover, letters: starter.letters }, starter.quechua_plan())
    } else {
      Notebook(cover, Plan {})
    }

    router.push("?notebook={library.add(notebook)}&view=plan")
  }

  <dialog.Dialog aria-label="Start a notebook" on.close={on.close()}>
    <form on.submit={create()}>
      <h2>"Start a notebook"</h2>
      <label>"Language" <input autofocus autocomplete="off" value={edit @language}/></label>
      <label>
        "Speaker’s name, if they agree" <input autocomplete="off" value={edit @speaker}/>
      </label>
      <label>
        <input type="checkbox" checked={edit @is_from_starter}/>
        "Begin with Quechua’s persons and tenses, and four verbs"
      </label>
      <footer>
        <button type="button" on.click={on.close()}>"Cancel"</button>
        <button class="primary" disabled={@language.is_blank()}>"Create"</button>
      </footer>
    </form>
    <LeaveGuard has_unsaved={not (@language.is_blank() and @speaker.is_blank())}/>
  </dialog.Dialog>
}
