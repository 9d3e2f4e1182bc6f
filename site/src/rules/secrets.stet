// A notebook's private words: which are looked for, and how they match in another text.
import unicode
import ./cover { Cover }
import ./notebook { Notebook }

// A shorter word of a name, such as "de", is too common to give it away.
const least_name_letters = 3

// A text as the search sees it, whatever its capitals and marks.
type Searchable {
  folded: Str,
  runs: List<Str>,
  // The runs, with a space on each side of each, so that " ani " isn't found in " rimani ".
  words: Text,
}

type Matching =
  | whole_words     // All of its words are there, together and in order.
  | before_suffix   // The same, but the last may be the start of a longer word.
  | any_apostrophe  // It's nothing but apostrophes, so any apostrophe matches.

pub type Secret {
  pub readonly typed: Text,
  pub readonly is_name: Bool,
  words: Text,
  matching: Matching,
}

// A large notebook has thousands of secrets, which is too many to try on each of its texts.
pub type Secrets {
  // Each is listed once, however many ways it was typed, and the names come first.
  pub readonly all: List<Secret> = [],
  // One that matches whole words is filed under one of them, and tried only where that word is.
  by_word: Map<Text, List<Secret>> = Map(),
  // The others, which are a name's words and a lone apostrophe, are tried everywhere.
  unfiled: List<Secret> = [],
}

pub fn secrets_of(notebook: Notebook) -> Secrets {
  names: List<Text> = if notebook.cover.is_speaker_private { notebook.cover.names() } else { [] }
  all = names.flat_map(name => long_words(name)).filter_map(word => name_word(word))
    + names.filter(name => is_short_name(name)).filter_map(name => whole(name, is_name: true))
    + private_texts(notebook).filter_map(text => whole(text))

  var secrets = Secrets {}, seen = Set<Text>()
  for secret in all {
    if seen.add(secret.words) { secrets.add(secret) }
  }

  secrets
}

fn Secret.is_in(self, text: Searchable) -> Bool {
  match @matching {
    :whole_words => text.words.contains(@words)
    :before_suffix => text.words.contains(@words.trim_end())
    :any_apostrophe => text.has_apostrophe()
  }
}

pub fn has_secret(text: Str, secrets: Secrets) -> Bool { not secrets.found_in(text).is_empty() }

// Each is there once, in no particular order.
pub fn Secrets.found_in(self, text: Str) -> List<Secret> {
  if text.is_empty() or @all.is_empty() { return [] }
  folded = fold(text)
  searchable = Searchable(folded)
  var found = @unfiled.filter(secret => secret.is_in(searchable))
  for word in Set.of(searchable.runs.filter(it => @by_word.has(it))) {
    filed = @by_word.get(word) else continue
    found.append(filed.filter(secret => secret.is_in(searchable)))
  }

  found
}

// It goes under whichever word has the fewest, since every sentence may have the same "yesterday".
fn Secrets.add(edit self, secret: Secret) {
  @all.push(secret)
  emptiest = letter_runs(secret.words).min_by(word => @by_word.get(word)?.size else 0)
  if secret.matching == :whole_words and emptiest is some(word) {
    @by_word.get_or_insert(word, []).push(secret)
  } else {
    @unfiled.push(secret)
  }
}

// Whether there's a name to look for: the present one, or if that's blank, a former one.
pub fn is_name_known(cover: Cover) -> Bool {
  names: List<Text> = if cover.speaker.is_empty() { cover.former_names } else { [cover.speaker] }
  names.any(name => whole(name) is not none)
}

// It's none if the text has nothing to look for.
fn whole(typed: Str, is_name: Bool = false) -> Secret? {
  folded = fold(typed)
  searchable = Searchable(folded)
  words = searchable.words
  if not words.is_blank() {
    return Secret { typed, is_name, words, matching: :whole_words }
  }

  if not searchable.has_apostrophe() { return none }
  Secret { typed, is_name, words, matching: :any_apostrophe }
}

// A name takes suffixes, as in "Rosaqa". But "Naʼ" is too short once its apostrophe has gone, and
// would be found in "nasal".
fn name_word(word: Str) -> Secret? {
  secret = try whole(word, is_name: true)
  if is_long(secret.words.trim()) { Secret { ..secret, matching: :before_suffix } } else { secret }
}

// An apostrophe may part two words, or be a letter of one. So a word that's too short runs on past
// it, and "Tʼika" has both "Tʼika" and "ika".
fn long_words(name: Str) -> List<Text> {
  var words = List<Text>()
  for joined in unicode.split_where(name, c => not is_letter(c) and not is_apostrophe(c)) {
    parts = unicode.split_where(joined, is_apostrophe)
    for first in 0..parts.size {
      var word = ""
      for part in parts[first..] {
        word.add(part)
        if is_long(word) {
          words.push(word)
          break
        }

        word.add("ʼ")
      }
    }
  }

  words
}

// One such as "Li Na" is looked for whole.
fn is_short_name(name: Str) -> Bool { not letter_runs(name).any(is_long) }

fn is_long(word: Str) -> Bool { word.char_count() >= least_name_letters }

// A private verb's meaning and wordings, and each private answer, both as its form and as typed.
fn private_texts(notebook: Notebook) -> List<Text> {
  var texts = List<Text>()
  for verb in notebook.plan.verbs {
    if notebook.record.is_private_verb(verb.meaning) {
      texts.push(verb.meaning)
      texts.extend(verb.wordings.map(it => it.words))
    }
  }

  for answer in notebook.record.answers {
    if notebook.record.is_private(answer.cell) { texts.extend([answer.form(), answer.typed]) }
  }

  texts
}

fn Searchable.new(folded: Str) -> Searchable {
  runs = letter_runs(folded)
  Searchable { folded, words: " {runs.join(" ")} ", runs }
}

fn Searchable.has_apostrophe(self) -> Bool { @folded.chars.any(is_apostrophe) }

// `name_key` pairs I with i, keeps ı apart, and makes İ an i with a second dot.
fn fold(text: Str) -> Text {
  unicode.nfc(unicode.name_key(text).replace("ı", "i").replace("i\u{307}", "i"))
}

// The search's words. A hyphen or an apostrophe ends one, though it doesn't end an answer's word.
fn letter_runs(text: Str) -> List<Str> {
  unicode.split_where(text, c => not is_letter(c)).filter(run => not run.is_empty())
}

// Any apostrophe may be a quotation mark, so none is part of a word, though Unicode says that ʼ is.
fn is_letter(c: Char) -> Bool { unicode.is_word_char(c) and not is_apostrophe(c) }

fn is_apostrophe(c: Char) -> Bool { c is '\'' | '’' | 'ʼ' }
