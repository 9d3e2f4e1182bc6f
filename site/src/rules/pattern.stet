// Finds the forms that break the pattern of those collected so far. It can be wrong either way, and
// all that follows from it is a second asking.
import unicode
import ./analogy { by_analogy, text_of }
import ./cell { Cell, Subject }

// A few witnesses are enough, and the limits keep a large notebook quick.
const max_witnesses = 7
const max_guesses = 5

const edge_size = 2
const least_siblings = 3

pub type Departure =
  | expected(Text)  // The other verbs suggest this form instead.
  | other_stem      // It doesn't look like the rest of its own verb.

type Word = List<Char>

// One verb's forms, by the number that each pair of a subject and a tense has been given.
type Paradigm = Map<Int, Word>

pub fn departures(forms: Map<Cell, Text>) -> Map<Cell, Departure> {
  var slots = Map<(Subject, Text), Int>(), paradigms = Map<Text, Paradigm>()
  for cell, form in forms {
    slot = slots.get_or_insert((cell.subject, cell.tense), slots.size)
    paradigms.get_or_insert(cell.verb, Map())[slot] = plain(form).char_list()
  }

  var found = Map<Cell, Departure>()
  for cell, _ in forms {
    slot = slots.get((cell.subject, cell.tense)) else panic("every slot was numbered")
    if departure(paradigms, cell.verb, slot) is some(how) { found[cell] = how }
  }

  found
}

fn plain(form: Str) -> Text { unicode.nfc(unicode.lower(unicode.trim(form))) }

fn departure(paradigms: Map<Text, Paradigm>, verb: Str, slot: Int) -> Departure? {
  own = try paradigms.get(verb)
  word = try own.get(slot)
  votes = votes_for(paradigms, verb, slot)
  support = votes.count(vote => vote == word)

  // One other verb is as likely to be the odd one, so it only counts when it's all there is.
  needed = min(2, paradigms.size - 1)
  if commonest(votes) is some((favorite, count)) and count > support and count >= needed {
    return :expected(text_of(favorite))
  }

  if support == 0 and has_other_stem(own, slot, word) { :other_stem } else { none }
}

// Each of the other verbs has one vote, so an irregular one can't outvote the rest.
fn votes_for(paradigms: Map<Text, Paradigm>, verb: Str, slot: Int) -> List<Word> {
  own = paradigms.get(verb) else return []
  var votes = List<Word>()
  for name, witness in paradigms {
    if votes.size == max_witnesses { break }
    if name != verb and vote_of(witness, own, slot) is some(vote) { votes.push(vote) }
  }

  votes
}

// What `own` would have in a slot, if it went the way that `witness` does.
fn vote_of(witness: Paradigm, own: Paradigm, slot: Int) -> Word? {
  target = try witness.get(slot)
  var guesses = List<Word>()
  for other, word in own {
    if guesses.size == max_guesses { break }
    if other == slot { continue }
    source = witness.get(other) else continue
    if by_analogy(source, target, word) is some(guess) { guesses.push(guess) }
  }

  (favorite, _) = try commonest(guesses)
  favorite
}

// Whether the verb's other forms mostly begin or end alike, and this one has neither of those
// edges.
fn has_other_stem(own: Paradigm, slot: Int, word: Word) -> Bool {
  var beginnings = List<Word>(), endings = List<Word>()
  for other, sibling in own {
    if other == slot or sibling.size < edge_size { continue }
    beginnings.push(sibling[..edge_size])
    endings.push(sibling[sibling.size - edge_size..])
  }

  edges = [beginnings, endings].filter_map(it => usual_edge(it))
  not edges.is_empty() and not edges.any(edge => text_of(word).contains(text_of(edge)))
}

fn usual_edge(edges: [Word]) -> Word? {
  (edge, count) = try commonest(edges)
  if count >= least_siblings and count * 4 >= edges.size * 3 { edge } else { none }
}

fn commonest(words: [Word]) -> (Word, Int)? {
  var best: (Word, Int)? = none
  for word in words {
    count = words.count(other => other == word)
    if count * 2 > words.size { return (word, count) }
    if count > (best?.1 else 0) { best = (word, count) }
  }

  best
}
