// A notebook between sessions.
import router
import widgets/tabs
import ../library { open_library }
import ../rules/notebook { Notebook }
import ../rules/sharing { public_cover }
import ./export { Export }
import ./overview { Overview }
import ./plan_editor { PlanEditor }
import ./tables { Tables }
import ./weave { Weave }

table Section | label: Str {
  sessions    | "Sessions"
  tables      | "Tables"
  plan        | "Plan"
  export      | "Export"
}

pub view Workspace(library: open_library, id: Str, notebook: Notebook) {
  live survey = notebook.survey()
  live section = Section.from_name(router.query("view") else "") else :sessions

  // A browser puts the title on each sheet that it prints.
  <title>"{@section.label} · {public_cover(notebook.cover).title()}"</title>
  <main class="workspace">
    <header class="masthead">
      <div>
        <a class="back" href="?">"← All notebooks"</a>
        <h1>{notebook.cover.title()}</h1>
      </div>
      <Weave plan={notebook.plan} survey={@survey}/>
    </header>
    <tabs.Tabs
      id="sections"
      aria-label="Parts of the notebook"
      items={Section.all}
      selected={@section}
      on.select={router.replace("?notebook={id}&view={value.name}")}
    >
      view label(section) { {section.label} }
    </tabs.Tabs>
    <tabs.Panel id="sections">
      match @section {
        :sessions => <Overview library={library} id={id} notebook={notebook} survey={@survey}/>
        :tables => <Tables library={library} id={id} notebook={notebook} survey={@survey}/>
        :plan => <PlanEditor library={library} id={id} notebook={notebook}/>
        :export => <Export notebook={notebook}/>
      }
    </tabs.Panel>
  </main>
}
