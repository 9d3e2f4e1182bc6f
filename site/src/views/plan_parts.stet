// What the lists of verbs, persons and tenses have in common.
import icons { Icon }
import widgets/dialog
import widgets/toasts
import ../library { open_library }
import ../rules/notebook { Notebook }
import ../rules/plan { Part }

pub view Problem(reason: Text?) {
  if reason is some(words) { <p class="danger" role="alert">{words}</p> }
}

pub view RemoveButton(library: open_library, id: Str, notebook: Notebook, part: Part, name: Str) {
  action remove() {
    skip if running

    if notebook.is_in_use(part) {
      toasts.show("“{name}” has answers or the speaker’s wishes attached to it, so it has to stay.")
    } else if await dialog.confirm("Remove “{name}” from the plan?", accept: "Remove") {
      library.change(id, :remove(part)) catch refusal { toasts.show(refusal.reason) }
    }
  }

  <button class="ghost icon" aria-label="Remove {name}" on.click={remove()}>
    <Icon name={icons.trash_2}/>
  </button>
}
