// A notebook's private words, and the search for them in other texts.
import unicode
import ./notebook { Cover, Notebook }

// A shorter word of a name, such as "de", is too common to give it away.
const least_name_letters = 3

pub const withheld = "[withheld]"

// `words` is what's searched for.
pub data Secret { typed: Text, words: Text, is_name: Bool }

pub fn secrets_of(notebook: Notebook) -> List<Secret> {
  var found = Map<Text, Secret>()
  names: List<Text> = if notebook.cover.is_speaker_private { notebook.cover.names() } else { [] }
  stems = names.flat_map(name => long_words(name))
  name_texts = stems + names.filter(name => long_words(name).is_empty())
  for typed in name_texts + private_texts(notebook) {
    whole = searchable(typed)
    if whole.is_blank() or found.has(whole) { continue }

    // Without its last space, it matches before a suffix too.
    is_stem = stems.has(typed) and whole.trim().char_count() >= least_name_letters
    words = if is_stem { whole.trim_end() } else { whole }
    found[whole] = Secret { typed, words, is_name: name_texts.has(typed) }
  }

  found.values()
}

pub fn has_secret(text: Str, secrets: [Secret]) -> Bool {
  if secrets.is_empty() { return false }
  words = searchable(text)
  secrets.any(secret => words.contains(secret.words))
}

// The whole text goes, since the words around a private one may give it away.
pub fn public_text(text: Str, secrets: [Secret]) -> Text {
  if has_secret(text, secrets) { withheld } else { text }
}

// Whether there's a name to look for: the present one, or if that's blank, a former one.
pub fn is_name_known(cover: Cover) -> Bool {
  names: List<Text> = if cover.speaker.is_empty() { cover.former_names } else { [cover.speaker] }
  names.any(name => not searchable(name).is_blank())
}

fn long_words(name: Str) -> List<Text> {
  var words = List<Text>()
  for word in words_of(name) {
    if word.char_count() >= least_name_letters { words.push(word) }
  }

  words
}

fn private_texts(notebook: Notebook) -> List<Text> {
  var secrets = List<Text>()
  for verb in notebook.plan.verbs {
    if notebook.record.is_private_verb(verb.meaning) {
      secrets.push(verb.meaning)
      secrets.extend(verb.wordings.map(it => it.words))
    }
  }

  for answer in notebook.record.answers {
    if notebook.record.is_private(answer.cell) { secrets.extend([answer.form(), answer.typed]) }
  }

  secrets
}

// It has a space on each side of each word, so that only whole words match.
pub fn searchable(text: Str) -> Text { " {words_of(unicode.name_key(text)).join(" ")} " }

fn words_of(text: Str) -> List<Str> {
  unicode.split_where(text, c => not unicode.is_word_char(c)).filter(word => not word.is_empty())
}
