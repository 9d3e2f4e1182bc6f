// Whose notebook this is, and the one way to erase it.
import router
import widgets/dialog
import ../library { open_library }
import ../rules/cover { Cover }
import ./typing { SavedField }

pub view CoverForm(library: open_library, id: Str, cover: Cover) {
  fn set_language(language: Str) {
    if not language.is_blank() { library.change(id, :edit_cover(:language(language.trim()))) }
  }

  action erase() {
    skip if running

    detail =
      "Its answers, and its record of what was declined, will be erased from this browser for good."
    if await dialog.confirm(
      "Erase {cover.title()}?",
      detail: detail,
      accept: "Erase it",
      is_destructive: true,
    ) {
      router.replace("?")
      library.remove(id)
    }
  }

  <section class="card stack">
    <h2>"This notebook"</h2>
    <label>"Language" <SavedField text={cover.language} on.save={set_language(value)}/></label>
    <label>
      "Speaker"
      <SavedField
        autocomplete="off"
        text={cover.speaker}
        on.save={library.change(id, :edit_cover(:speaker(value.trim())))}
      />
    </label>
    <label>
      <input
        type="checkbox"
        checked={cover.is_speaker_private}
        on.change={library.change(id, :edit_cover(:is_speaker_private(checked)))}
      />
      "Keep the speaker’s name private"
    </label>
    <label>
      "Letters at hand"
      <SavedField
        aria-label="Letters at hand"
        text={cover.letters}
        on.save={library.change(id, :edit_cover(:letters(value)))}
      />
      <small>"Put spaces between them. Each gets a button under the answer."</small>
    </label>
    <div><button class="erase" on.click={erase()}>"Erase this notebook"</button></div>
  </section>
}
