// The files to take away, and what will be left out of them.
import icons { Icon }
import ../downloads
import ../rules/exports { Format }
import ../rules/mentions { Mention, mentions, withheld_texts }
import ../rules/notebook { Notebook }
import ../rules/secrets { is_name_known }
import ../rules/sharing { Shared }

const most_places = 5

pub view Export(notebook: Notebook) {
  live mentioned = mentions(notebook)
  live withheld = withheld_texts(notebook)
  live is_name_unknown = notebook.cover.is_speaker_private and not is_name_known(notebook.cover)
  live may_have_name = @is_name_unknown or @mentioned.any(it => it.is_name)

  <div class="export">
    if @is_name_unknown {
      <p class="alert warning">
        "The speaker’s name is private, but this notebook doesn’t know it. It can’t be looked for until you type it under Plan, so it may be in these files."
      </p>
    }
    if not @mentioned.is_empty() { <Mentions mentioned={@mentioned}/> }
    <ul class="list formats">
      for format in Format.all {
        <li>
          <div><h2>{format.title}</h2><p class="muted">{format.purpose}</p></div>
          <button
            aria-label="Download {format.title}"
            on.click={downloads.download(Shared(notebook), format)}
          >
            <Icon name={icons.download}/>
            "Download"
          </button>
        </li>
      }
    </ul>
    <div class="stack">
      <LeftOut notebook={notebook} may_have_name={@may_have_name}/>
      if not @withheld.is_empty() { <Withheld texts={@withheld}/> }
    </div>
  </div>
}

view Mentions(mentioned: List<Mention>) {
  <section class="alert warning stack mentions">
    <h2>"Some private words are still in these files"</h2>
    <ul>
      for mention in mentioned {
        <li>"“{mention.secret}” is in {listed(mention.places)}."</li>
      }
    </ul>
    <p>
      "Before you download, reword the plan, or go to Tables to pick other words or mark those forms private."
    </p>
  </section>
}

fn listed(places: [Text]) -> Text {
  if places.size <= most_places { return places.join("; ") }
  "{places[..most_places].join("; ")}; and {places.size - most_places} more"
}

expect listed(["a", "b", "c", "d", "e"]) == "a; b; c; d; e"
expect listed(["a", "b", "c", "d", "e", "f", "g"]) == "a; b; c; d; e; and 2 more"

fn left_out(notebook: Notebook, may_have_name: Bool) -> List<Text> {
  var things = List<Text>()
  if notebook.cover.is_speaker_private and not may_have_name { things.push("The speaker’s name") }

  for scope in notebook.record.private {
    things.push(match scope {
      :form(cell) => "The form {cell.label()}"
      :verb(meaning) => "Everything about ‘{meaning}’"
    })
  }

  things
}

view LeftOut(notebook: Notebook, may_have_name: Bool) {
  things = left_out(notebook, may_have_name)

  if things.is_empty() and may_have_name { return }

  <aside class="card stack">
    <h2><Icon name={icons.lock}/> " Left out of every file"</h2>
    if things.is_empty() {
      <p class="muted">
        "Nothing is marked private. You can mark a form or a verb under Tables, and the speaker’s name under Plan."
      </p>
    } else {
      <ul class="left-out">
        for position, thing in things key position { <li>{thing}</li> }
      </ul>
      <p class="muted">
        "That goes for the notebook file too, so this browser has the only copy of these. A notebook that’s opened from the file won’t ask for them."
      </p>
    }
  </aside>
}

view Withheld(texts: List<Text>) {
  <aside class="card stack">
    <h2>"Withheld sentences, notes and questions"</h2>
    <ul class="withheld" aria-label="Withheld sentences, notes and questions" tabindex="0">
      for text in texts { <li>{text}</li> }
    </ul>
    <p class="muted">
      "Each has a private word, so it reads “[withheld]” in the files. Its answer’s form is still exported, and this browser keeps the text."
    </p>
  </aside>
}
