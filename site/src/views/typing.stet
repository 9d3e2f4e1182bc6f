// Keeps what's been typed from being lost to a reload, a link or Back.
import router

pub view LeaveGuard(has_unsaved: Bool) {
  task ask_first {
    run while has_unsaved

    await router.ask_before_leaving("Leave without saving what you’ve typed?")
  }
}

// A field that's saved when it's left, or at Enter.
pub view SavedField(text: Text, on.save: Text, ...input) {
  var draft: Text? = none

  fn save() {
    if @draft.take() is some(typed) { on.save(typed) }
  }

  <input
    ...
    value={@draft else text}
    on.input={@draft = value}
    on.change={save()}
    on.blur={save()}
  />
  <LeaveGuard has_unsaved={@draft is not none}/>
}
