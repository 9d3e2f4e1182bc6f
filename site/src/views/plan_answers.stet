// Which word of an answer is picked as its verb, until the researcher picks others.
import ../library { open_library }
import ../rules/sentence { VerbPlace }

pub view Answers(library: open_library, id: Str, verb_place: VerbPlace) {
  <section class="card stack">
    <hgroup>
      <h2>"Answers"</h2>
      <p>"Each answer is kept whole, and the words that are picked from it go in the tables."</p>
    </hgroup>
    <label>
      "The verb is usually"
      <select
        aria-label="The verb is usually"
        value={verb_place}
        on.change={library.change(id, :edit_plan(:set_verb_place(value)))}
      >
        for place in VerbPlace.all {
          <option value={place.name}>{place.label}</option>
        }
      </select>
      <small>
        "You can pick other words as you type. Changing this leaves saved answers as they are."
      </small>
    </label>
  </section>
}
