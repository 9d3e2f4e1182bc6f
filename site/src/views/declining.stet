// Asks before a form or a verb is declined, in a session or under Tables.
import widgets/dialog
import ../library { open_library }
import ../rules/cell { Scope }

// The speaker may see this, so it's given no answer to show.
pub fn confirm_decline(scope: Scope) -> Bool {
  title = match scope {
    :form(cell) => "Never ask for {cell.label()} again?"
    :verb(meaning) => "Never ask about ‘{meaning}’ again?"
  }

  detail = "This can’t be undone. Any answers so far are kept."
  await dialog.confirm(title, detail: detail, accept: "Never ask again", is_destructive: true)
}

pub action ask_to_decline(library: open_library, id: Text, scope: Scope) {
  skip if running

  if await confirm_decline(scope) { library.change(id, :decline(scope)) }
}
