import ./exports { Format, contents, read_notebook }
import ./samples { at, notebook_with, said, you }
import ./sharing { Shared }

fn notes_of(notebook: Notebook) -> List<Text> { notebook.record.answers.map(it => it.note) }

table Name | text: Str {
  rosa     | "Rosa"
  elena    | "Elena"
  li       | "Li"
  cleared  | ""
}

type Step = rename(Name) | toggle | open_its_file

// This keeps its own account of the names that the notebook has had, and of the mark.
test "the mark covers every name that the notebook has had, and no file has a former one" (
  steps: List<Step>,
) {
  var notebook = notebook_with(
    ["walk"],
    [
      said(at("walk"), "purini", note: "Rosa laughed"),
      said(at("walk", you), "purin", note: "Elena"),
    ],
  )
  var present = Name.rosa, known: List<Name> = [:rosa], is_private = false
  for step in steps {
    match step {
      :rename(name) => {
        present = name
        if name != :cleared { known.push(name) }
        notebook.edit_cover(:speaker(name.text))
      }
      :toggle => {
        is_private = not is_private
        notebook.edit_cover(:is_speaker_private(is_private))
      }
      :open_its_file => {
        if is_private { present = :cleared }
        known = if present == :cleared { [] } else { [present] }
        notebook = read_notebook(contents(Shared(notebook), :notebook))
      }
    }

    shared = Shared(notebook)
    for position, note in notes_of(notebook) {
      is_withheld = is_private and known.any(name => note.contains(name.text))
      expect notes_of(shared.notebook)[position] == if is_withheld { "[withheld]" } else { note }
    }

    expect is_name_known(notebook.cover) == not known.is_empty()

    // No note has Li, so only the cover could give that name away.
    expect Format.all.any(format => contents(shared, format).contains("Li"))
      == (present == :li and not is_private)
  }
}

type Kind = name | former_name | form | verb

// Whether a note is withheld, when the text is private as that kind of thing.
fn withholds(kind: Kind, private: Str, note: Str) -> Bool {
  hidden = said(at("walk", you), if kind == :form { private } else { "?" })
  meaning = if kind == :verb { private } else { "?" }
  var notebook = notebook_with(["walk", meaning], [said(at("walk"), "purini", note: note), hidden])
  notebook.set_private(:form(at("walk", you)), true)
  notebook.set_private(:verb(meaning), true)
  if kind is :name | :former_name {
    notebook.edit_cover(:speaker(private))
    notebook.edit_cover(:is_speaker_private(true))
  }

  if kind == :former_name { notebook.edit_cover(:speaker("")) }
  notes_of(Shared(notebook).notebook)[0] != note
}

// A word that's drawn from few letters, so that two often begin alike.
fn spelled(first: u8, rest: [u8]) -> Text {
  letters = ["ñ", "u", "q"]
  ([first] + rest[..min(rest.size, 3)]).map(it => letters[it % 3]).join("")
}

test "a name's word of three letters is found at a word's start, and any other only whole" (
  kind: Kind,
  first: u8,
  rest: List<u8>,
  before: u8?,
  after: u8?,
) {
  word = spelled(first, rest)
  prefix = before.map(it => spelled(it, [])) else ""
  suffix = after.map(it => spelled(it, rest)) else ""
  typed = "{prefix}{word}{suffix}"
  is_stem = kind is :name | :former_name and word.char_count() >= 3
  expect withholds(kind, word, "said “{unicode.upper(typed)}”, twice")
    == if is_stem { typed.starts_with(word) } else { typed == word }
}
