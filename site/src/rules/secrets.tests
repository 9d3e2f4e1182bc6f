import ./exports { Format, contents, read_notebook }
import ./samples { act, at, notebook_with, said, you }
import ./sharing { Shared }

fn notes_of(notebook: Notebook) -> List<Text> { notebook.record.answers.map(it => it.note) }

table Name | text: Str {
  rosa     | "Rosa"
  elena    | "Elena"
  li       | "Li"
  cleared  | ""
}

type Step = rename(Name) | toggle | open_its_file

// This keeps its own account of the names that the notebook has had, and of the mark.
test "the mark covers every name that the notebook has had, and no file has a former one" (
  steps: List<Step>,
) {
  var notebook = notebook_with(
    ["walk"],
    [
      said(at("walk"), "purini", note: "Rosa laughed"),
      said(at("walk", you), "purin", note: "Elena"),
    ],
  )
  var present = Name.rosa, known: List<Name> = [:rosa], is_private = false
  for step in steps {
    match step {
      :rename(name) => {
        present = name
        if name != :cleared { known.push(name) }
        act(edit notebook, :edit_cover(:speaker(name.text)))
      }
      :toggle => {
        is_private = not is_private
        act(edit notebook, :edit_cover(:is_speaker_private(is_private)))
      }
      :open_its_file => {
        if is_private { present = :cleared }
        known = if present == :cleared { [] } else { [present] }
        notebook = read_notebook(contents(Shared(notebook), :notebook))
      }
    }

    shared = Shared(notebook)
    for position, note in notes_of(notebook) {
      is_withheld = is_private and known.any(name => note.contains(name.text))
      expect notes_of(shared.notebook)[position] == if is_withheld { "[withheld]" } else { note }
    }

    expect is_name_known(notebook.cover) == not known.is_empty()

    // No note has Li, so only the cover could give that name away.
    expect Format.all.any(format => contents(shared, format).contains("Li"))
      == (present == :li and not is_private)
  }
}

type Kind = name | former_name | form | verb

// Whether a note is withheld, when the text is private as that kind of thing.
fn withholds(kind: Kind, private: Str, note: Str) -> Bool {
  hidden = said(at("walk", you), if kind == :form { private } else { "?" })
  meaning = if kind == :verb { private } else { "?" }
  var notebook = notebook_with(["walk", meaning], [said(at("walk"), "purini", note: note), hidden])
  act(edit notebook, :set_private(:form(at("walk", you)), true))
  act(edit notebook, :set_private(:verb(meaning), true))
  if kind is :name | :former_name {
    act(edit notebook, :edit_cover(:speaker(private)))
    act(edit notebook, :edit_cover(:is_speaker_private(true)))
  }

  if kind == :former_name { act(edit notebook, :edit_cover(:speaker(""))) }
  notes_of(Shared(notebook).notebook)[0] != note
}

// A word that's drawn from few letters, so that two often begin alike.
fn spelled(first: u8, rest: [u8]) -> Text {
  letters = ["ñ", "u", "q"]
  ([first] + rest[..min(rest.size, 3)]).map(it => letters[it % 3]).join("")
}

test "a name's word of three letters is found at a word's start, and any other only whole" (
  kind: Kind,
  first: u8,
  rest: List<u8>,
  before: u8?,
  after: u8?,
) {
  word = spelled(first, rest)
  prefix = before.map(it => spelled(it, [])) else ""
  suffix = after.map(it => spelled(it, rest)) else ""
  typed = "{prefix}{word}{suffix}"
  is_stem = kind is :name | :former_name and word.char_count() >= 3
  expect withholds(kind, word, "said “{unicode.upper(typed)}”, twice")
    == if is_stem { typed.starts_with(word) } else { typed == word }
}

// Each row has the ways to type what the search takes for one letter.
table Sign   | ways: Str {
  k          | "kK"
  i          | "iIıİ"
  apostrophe | "ʼ'’"
  space      | " ,"
}

// A sign, and which of its ways it's typed in on each of two occasions.
data Stroke { sign: Sign, ways: [u8; 2] }

fn typed_on(occasion: Int, strokes: [Stroke]) -> Text {
  var text = ""
  for stroke in strokes {
    ways = stroke.sign.ways.char_list()
    text.push_char(ways[Int(stroke.ways[occasion]) % ways.size])
  }

  text
}

// The note has a part of the private text, or all of it, with other letters on either side.
data Quoting { private: List<Stroke>, dropped: (u8, u8), before: Stroke?, after: Stroke? }

fn Quoting.texts(self, private_on: Int, note_on: Int) -> (Text, Text) {
  private = @private[..min(@private.size, 7)]
  from = min(Int(@dropped.0 % 3), private.size)
  to = max(from, private.size - Int(@dropped.1 % 3))
  var note = List<Stroke>()
  if @before is some(stroke) { note.push(stroke) }
  note.extend(private[from..to])
  if @after is some(stroke) { note.push(stroke) }
  (typed_on(private_on, private), typed_on(note_on, note))
}

test "how a letter is typed, in a private word or in a note, never decides what's withheld" (
  kind: Kind,
  quotings: List<Quoting>,
) {
  for quoting in quotings {
    (private, note) = quoting.texts(0, 0)
    for (other_private, other_note) in [quoting.texts(0, 1), quoting.texts(1, 0)] {
      expect withholds(kind, other_private, other_note) == withholds(kind, private, note)
    }
  }
}

// The plainest search, in which ʼ is a letter and the other apostrophes aren't.
fn has_whole_words(text: Str, sought: Str) -> Bool {
  (words, run) = (plain_words(unicode.name_key(text)), plain_words(unicode.name_key(sought)))
  not run.is_empty()
    and any from in 0..=words.size - run.size { words[from..from + run.size] == run }
}

fn plain_words(text: Str) -> List<Text> {
  parts = unicode.split_where(text, c => not unicode.is_word_char(c))
  parts.filter(it => not it.is_empty()).map(it => copy it)
}

test "whatever a plain search by whole words would find is withheld" (
  kind: Kind,
  quotings: List<Quoting>,
) {
  for quoting in quotings {
    (private, note) = quoting.texts(0, 0)
    long = plain_words(private).filter(it => kind is :name | :former_name and it.char_count() >= 3)
    sought: List<Text> = if long.is_empty() { [private] } else { long }
    if sought.any(it => has_whole_words(note, it)) { expect withholds(kind, private, note) }
  }
}
