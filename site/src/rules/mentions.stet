// Finds the private words that the exports would still have, because they were typed somewhere
// else too. A match may be chance, as when two forms sound alike, so it's for the researcher to
// judge.
import ./notebook { Notebook }
import ./secrets { searchable, secrets_of }
import ./sharing { Shared }

pub data Mention { key secret: Text, places: List<Text> }

pub fn mentions(notebook: Notebook) -> List<Mention> {
  places = places_in(Shared(notebook))
  var found = List<Mention>()
  for secret in secrets_of(notebook) {
    having = places.filter((_, text) => text.contains(secret.words)).map((place, _) => place)
    if not having.is_empty() { found.push(Mention { secret: secret.typed, places: having }) }
  }

  found
}

// All that was typed in each place, by the place's name.
fn places_in(shared: Shared) -> Map<Text, Text> {
  cover = shared.notebook.cover
  plan = shared.notebook.plan
  planned = [cover.language, cover.speaker, cover.letters]
    + plan.verbs.flat_map(verb => [verb.meaning] + verb.wordings.map(it => it.words))
    + plan.pronouns.flat_map(pronoun => [pronoun.subject.kind, pronoun.words])
    + plan.tenses.flat_map(tense => [tense.name] + tense.templates)

  var places = Map<Text, Text>()
  places["the plan"] = planned.map(it => searchable(it)).join("")
  for answer in shared.notebook.record.answers {
    edit text = places.get_or_insert("the answer for {answer.cell.label()}", "")
    for typed in [answer.question, answer.form, answer.note] { text.add(searchable(typed)) }
  }

  places
}
