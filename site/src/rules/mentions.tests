import ./example
import ./samples { act, at, notebook_with, picked, said, she, you }

// The same words are pointed out in a form, and withhold a note.
fn secrets_in(text: Str, speaker: Str) -> List<Text> {
  var notebook = notebook_with(
    ["walk", "die"],
    [said(at("walk"), text, note: text), said(at("walk", you), "wañu rqan")],
  )
  act(edit notebook, :edit_cover(:speaker(speaker)))
  act(edit notebook, :edit_cover(:is_speaker_private(true)))
  act(edit notebook, :set_private(:form(at("walk", you)), true))
  act(edit notebook, :set_private(:verb("die"), true))
  found = mentions(notebook).map(it => it.secret)
  expect Shared(notebook).notebook.record.answers[0].note
    == if found.is_empty() { text } else { "[withheld]" }
  found
}

expect secrets_in("JUAN’s aunt", "Juan de Dios") == ["Juan"]
expect secrets_in("la tía de Juana", "Juan de Dios") == ["Juan"]
expect secrets_in("la tía de Sanjuán, después", "Juan de Dios").is_empty()
expect secrets_in("Li Naqa lied", "Li Na").is_empty()
expect secrets_in("la línea", "Li\u{301} Wu").is_empty()
expect secrets_in("Diego", "Die") == ["Die"]
expect secrets_in("Li laughed", "Li") == ["Li"]
expect secrets_in("T'ikaqa", "Tʼika") == ["Tʼika"]
expect secrets_in("Brienqa", "O’Brien") == ["Brien"]
expect secrets_in("‘K'aqa’", "Kʼa Quispe") == ["Kʼa"]
expect secrets_in("Na'qa", "Naʼ Quispe") == ["Naʼ"]
expect secrets_in("a nasal", "Naʼ Quispe").is_empty()
expect secrets_in("I\u{307}PEK'in", "ıpek") == ["ıpek"]
expect secrets_in("", "").is_empty()
expect secrets_in("not “to die”", "Rosa") == ["die"]
expect secrets_in("on a diet", "Rosa").is_empty()
expect secrets_in("like Wan\u{303}u  rqan.", "Rosa") == ["wañu rqan"]
expect mentions(example.notebook(Moment.epoch())).is_empty()

test "a private form that was given twice is named once, with each place that has it" {
  var notebook = notebook_with(
    ["walk"],
    [
      said(at("walk"), "puri"),
      said(at("walk", you), "puri"),
      said(at("walk", she), "purin or puri"),
      said(at("walk"), "Puri"),
    ],
  )
  act(edit notebook, :set_private(:form(at("walk")), true))
  places: List<Text> = ["the answer for walk, 2SG, present", "the answer for walk, 3SG, present"]
  expect mentions(notebook) == [Mention { secret: "puri", places }]
}

// What the files have of an answer, and what's pointed out, when "qayna takiq ñuqa karqani" is
// private and has the form "takiq karqani".
fn beside_private(starred: Str) -> (Text, List<Text>) {
  var notebook = notebook_with(
    ["sing"],
    [picked(at("sing"), starred), picked(at("sing", you), "qayna *takiq ñuqa *karqani")],
  )
  act(edit notebook, :set_private(:form(at("sing", you)), true))
  exported = Shared(notebook).notebook.record.answers[0]
  expect withheld_texts(notebook).join("")
    == if exported.omission is none { "" } else { "The sentence for sing, 1SG, present" }
  (exported.typed, mentions(notebook).map(it => it.secret))
}

expect beside_private("qayna ñuqa *takini") == ("qayna ñuqa takini", [])
expect beside_private("Takiq karqani, *nini") == ("nini", [])
expect beside_private("qayna takiq ñuqa karqani, *nini") == ("nini", [])
expect beside_private("*takiq pay *karqani") == ("takiq karqani", ["takiq karqani"])
expect beside_private("takiq karqani, nini") == ("takiq karqani, nini", ["takiq karqani"])

// With so few words, private answers often share some, and one is often part of another.
type Word = ka | kani | puriq | rosaqa
type Phrase = List<Word> where 1 <= it.size <= 4

fn typed_as(phrase: [Word]) -> Text { phrase.map(word => word.name).join(" ") }

fn has_run(phrase: [Word], run: [Word]) -> Bool {
  any from in 0..=phrase.size - run.size { phrase[from..from + run.size] == run }
}

// Each phrase that isn't private is both an answer and its note.
test "among many private answers, just those that a plain search finds are pointed out and withheld" (
  private: List<Phrase>,
  mine: List<Phrase>,
  yours: List<Phrase>,
) {
  given = [(at("sing"), mine), (at("sing", you), yours)]
  var answers = private.map(phrase => said(at("walk"), typed_as(phrase)))
  for (cell, phrases) in given {
    answers.extend(phrases.map(it => said(cell, typed_as(it), note: typed_as(it))))
  }

  var notebook = notebook_with(["walk", "sing"], answers)
  act(edit notebook, :set_private(:verb("walk"), true))
  act(edit notebook, :edit_cover(:is_speaker_private(true)))

  // The name comes first, and "rosaqa" is the only word that has it.
  var sought: List<(Text, Phrase)> = [("Rosa", [:rosaqa])]
  for phrase in Set.of(private) { sought.push((typed_as(phrase), phrase)) }
  var expected = List<Mention>()
  for (secret, run) in sought {
    having = given.filter(((_, phrases)) => phrases.any(it => has_run(it, run)))
    places: List<Text> = having.map(((cell, _)) => "the answer for {cell.label()}")
    if not places.is_empty() {
      expected.push(Mention { secret, places, is_name: secret == "Rosa" })
    }
  }

  expect mentions(notebook) == expected
  expect Shared(notebook).notebook.record.answers.map(it => it.note == "[withheld]")
    == (mine + yours).map(phrase => sought.any(((_, run)) => has_run(phrase, run)))
}
