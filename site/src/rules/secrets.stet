// A notebook's private words, and the search for them in other texts.
import unicode
import ./notebook { Cover, Notebook }

// A shorter word of a name, such as "de", is too common to give it away.
const least_name_letters = 3

pub const withheld = "[withheld]"

// `words` is what's searched for.
pub data Secret { typed: Text, words: Text, is_name: Bool }

pub fn secrets_of(notebook: Notebook) -> List<Secret> {
  var found = Map<Text, Secret>()
  names: List<Text> = if notebook.cover.is_speaker_private { notebook.cover.names() } else { [] }
  stems = names.flat_map(name => long_words(name))
  name_texts = stems + names.filter(name => not words_of(name).any(is_long))
  for typed in name_texts + private_texts(notebook) {
    whole = sought(typed)
    if whole.is_empty() or found.has(whole) { continue }

    // Without its last space, it matches before a suffix too.
    is_stem = stems.has(typed) and is_long(whole.trim())
    words = if is_stem { whole.trim_end() } else { whole }
    found[whole] = Secret { typed, words, is_name: name_texts.has(typed) }
  }

  found.values()
}

pub fn has_secret(text: Str, secrets: [Secret]) -> Bool {
  if secrets.is_empty() { return false }
  words = searchable(text)
  secrets.any(secret => words.contains(secret.words))
}

// The whole text goes, since the words around a private one may give it away.
pub fn public_text(text: Str, secrets: [Secret]) -> Text {
  if has_secret(text, secrets) { withheld } else { text }
}

// Whether there's a name to look for: the present one, or if that's blank, a former one.
pub fn is_name_known(cover: Cover) -> Bool {
  names: List<Text> = if cover.speaker.is_empty() { cover.former_names } else { [cover.speaker] }
  names.any(name => not sought(name).is_empty())
}

// An apostrophe may part two words, or be a letter of one. So a word that's too short runs on past
// it, and "Tʼika" has both "Tʼika" and "ika".
fn long_words(name: Str) -> List<Text> {
  var words = List<Text>()
  for joined in unicode.split_where(name, c => not is_letter(c) and not is_apostrophe(c)) {
    parts = unicode.split_where(joined, is_apostrophe)
    for first in 0..parts.size {
      var word = ""
      for part in parts[first..] {
        word.add(part)
        if is_long(word) {
          words.push(word)
          break
        }

        word.add("ʼ")
      }
    }
  }

  words
}

fn is_long(word: Str) -> Bool { word.char_count() >= least_name_letters }

fn private_texts(notebook: Notebook) -> List<Text> {
  var secrets = List<Text>()
  for verb in notebook.plan.verbs {
    if notebook.record.is_private_verb(verb.meaning) {
      secrets.push(verb.meaning)
      secrets.extend(verb.wordings.map(it => it.words))
    }
  }

  for answer in notebook.record.answers {
    if notebook.record.is_private(answer.cell) { secrets.extend([answer.form(), answer.typed]) }
  }

  secrets
}

// Its words, and after them an apostrophe if it has one, for a private text that's nothing else.
pub fn searchable(text: Str) -> Text {
  key = folded(text)
  if key.chars.any(is_apostrophe) { "{spaced(key)}ʼ" } else { spaced(key) }
}

// What to look for in a searchable text, to find this one whole.
fn sought(text: Str) -> Text {
  words = spaced(folded(text))
  if words.is_blank() { searchable(text).trim() } else { words }
}

// `name_key` pairs I with i, keeps ı apart, and makes İ an i with a second dot.
fn folded(text: Str) -> Text {
  unicode.nfc(unicode.name_key(text).replace("ı", "i").replace("i\u{307}", "i"))
}

// It has a space on each side of each word, so that only whole words match.
fn spaced(text: Str) -> Text { " {words_of(text).join(" ")} " }

fn words_of(text: Str) -> List<Str> {
  unicode.split_where(text, c => not is_letter(c)).filter(word => not word.is_empty())
}

// Any apostrophe may be a quotation mark, so none is part of a word, though Unicode says that ʼ is.
fn is_letter(c: Char) -> Bool { unicode.is_word_char(c) and not is_apostrophe(c) }

fn is_apostrophe(c: Char) -> Bool { c is '\'' | '’' | 'ʼ' }
