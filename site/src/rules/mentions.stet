// Finds where private words were typed somewhere else too. A note, a question or the sentence
// around a form that has one is withheld. In the plan or a form it's for the researcher to judge,
// since she can reword or mark those, and a match may be chance, as when two forms sound alike.
import ./notebook { Notebook }
import ./secrets { has_secret, secrets_of }
import ./sharing { Shared, has_private_sentence }

pub data Mention { key secret: Text, places: List<Text>, is_name: Bool = false }

// The private words that the files still have, in the plan or in a form.
pub fn mentions(notebook: Notebook) -> List<Mention> {
  secrets = secrets_of(notebook)
  var places_of = Map<Text, List<Text>>()
  for place, texts in places_in(Shared(notebook)) {
    for secret in texts.flat_map(text => secrets.found_in(text)) {
      edit places = places_of.get_or_insert(secret.typed, [])
      if places.last() != place { places.push(place) }
    }
  }

  var found = List<Mention>()
  for secret in secrets.all {
    having = places_of.get(secret.typed) else continue

    // Where "Tʼika" is pointed out, "ika" needn't be.
    is_named =
      found.any(it => it.is_name and it.places == having and it.secret.ends_with(secret.typed))
    if not (secret.is_name and is_named) {
      found.push(Mention { secret: secret.typed, places: having, is_name: secret.is_name })
    }
  }

  found
}

// The plan's texts, and each cell's forms, by the place's name.
fn places_in(shared: Shared) -> Map<Text, List<Text>> {
  cover = shared.notebook.cover
  plan = shared.notebook.plan
  wordings = plan.verbs.flat_map(verb => verb.wordings)
  planned = [cover.language, cover.speaker, cover.letters]
    + plan.verbs.map(verb => verb.meaning)
    + wordings.flat_map(it => [it.words, it.tense, it.subject?.kind else ""])
    + plan.pronouns.flat_map(pronoun => [pronoun.subject.kind, pronoun.words])
    + plan.tenses.flat_map(tense => [tense.name] + tense.templates)

  var places = Map<Text, List<Text>>()
  places["the plan"] = planned
  for answer in shared.notebook.record.answers {
    edit forms = places.get_or_insert("the answer for {answer.cell.label()}", [])
    forms.push(answer.form())
  }

  places
}

// Names each sentence, note and question that the exports withhold.
pub fn withheld_texts(notebook: Notebook) -> List<Text> {
  secrets = secrets_of(notebook)
  var names = Set<Text>()
  for answer in notebook.record.answers {
    if notebook.record.is_private(answer.cell) { continue }
    if has_secret(answer.question, secrets) { names.add("The question for {answer.cell.label()}") }
    if has_private_sentence(answer, secrets) { names.add("The sentence for {answer.cell.label()}") }
    if has_secret(answer.note, secrets) { names.add("The note for {answer.cell.label()}") }
  }

  names.keys()
}
