// Finds the private words that the exports would still have, because they were typed somewhere
// else too. A match may be chance, as when two forms sound alike, so it's for the researcher to
// judge.
import unicode
import ./notebook { Notebook }
import ./sharing { Shared }

// A shorter word of a name, such as "de", is too common to give it away.
const least_name_letters = 3

pub data Mention { key secret: Text, places: List<Text> }

pub fn mentions(notebook: Notebook) -> List<Mention> {
  places = places_in(Shared(notebook))
  var found = Map<Text, Mention>()
  for secret in secrets_of(notebook) {
    words = searchable(secret)
    if words.is_blank() or found.has(words) { continue }
    having = places.filter((_, text) => text.contains(words)).map((place, _) => place)
    found[words] = Mention { secret, places: having }
  }

  found.values().filter(it => not it.places.is_empty())
}

fn secrets_of(notebook: Notebook) -> List<Text> {
  var secrets = List<Text>()
  if notebook.cover.is_speaker_private {
    name = notebook.cover.speaker
    for word in words_of(name) {
      if word.char_count() >= least_name_letters { secrets.push(word) }
    }

    if secrets.is_empty() { secrets.push(name) }
  }

  for verb in notebook.plan.verbs {
    if notebook.record.is_private_verb(verb.meaning) {
      secrets.push(verb.meaning)
      secrets.extend(verb.wordings.map(it => it.words))
    }
  }

  for answer in notebook.record.answers {
    if notebook.record.is_private(answer.cell) { secrets.push(answer.form) }
  }

  secrets
}

// All that was typed in each place, by the place's name.
fn places_in(shared: Shared) -> Map<Text, Text> {
  cover = shared.notebook.cover
  plan = shared.notebook.plan
  planned = [cover.language, cover.speaker, cover.letters]
    + plan.verbs.flat_map(verb => [verb.meaning] + verb.wordings.map(it => it.words))
    + plan.pronouns.flat_map(pronoun => [pronoun.subject.kind, pronoun.words])
    + plan.tenses.flat_map(tense => [tense.name] + tense.templates)

  var places = Map<Text, Text>()
  places["the plan"] = planned.map(it => searchable(it)).join("")
  for answer in shared.notebook.record.answers {
    edit text = places.get_or_insert("the answer for {answer.cell.label()}", "")
    for typed in [answer.question, answer.form, answer.note] { text.add(searchable(typed)) }
  }

  places
}

// It has a space on each side of each word, so that only whole words match.
fn searchable(text: Str) -> Text { " {words_of(unicode.name_key(text)).join(" ")} " }

fn words_of(text: Str) -> List<Str> {
  unicode.split_where(text, c => not unicode.is_word_char(c)).filter(word => not word.is_empty())
}
