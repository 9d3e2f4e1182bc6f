// An answer's words, and the form that's picked from them.
import unicode

// A run of an answer's text.
pub data Piece { text: Text, is_picked: Bool }

// Where the plan says that an answer's verb usually is.
pub table VerbPlace | label: Str {
  whole_answer      | "the whole answer"
  last_word         | "the last word"
  first_word        | "the first word"
}

// Apostrophes, hyphens and colons aren't among these, since they spell sounds.
fn is_mark(c: Char) -> Bool {
  c is '.' | ',' | ';' | '!' | '?' | '¿' | '¡' | '"' | '“' | '”'
}

pub fn words_of(typed: Str) -> List<Str> {
  unicode.words(typed).map(it => unicode.trim_where(it, is_mark)).filter(it => not it.is_empty())
}

// Picks are positions among the words, from 0. They name each word at most once, and in order.
pub fn picks_fit(typed: Str, picks: [Int]) -> Bool {
  if picks.is_empty() { return true }
  count = words_of(typed).size
  picks.all(pick => 0 <= pick < count)
    and every later in 1..picks.size { picks[later - 1] < picks[later] }
}

pub fn VerbPlace.picks_in(self, typed: Str) -> List<Int> {
  claim picks_fit(typed, result)

  count = words_of(typed).size
  if count == 0 { return [] }
  match self {
    :whole_answer => []
    :last_word => [count - 1]
    :first_word => [0]
  }
}

pub fn with_pick(picks: [Int], position: Int, is_picked: Bool) -> List<Int> {
  var others = picks.filter(pick => pick != position)
  if is_picked { others.push(position) }
  others.sorted()
}

pub fn form_of(typed: Str, picks: [Int]) -> Text {
  proved require picks_fit(typed, picks)

  if picks.is_empty() { return typed }
  words = words_of(typed)
  picks.map(pick => words[pick]).join(" ")
}

// The whole answer, cut before and after each word.
pub fn pieces_of(typed: Str, picks: [Int]) -> List<Piece> {
  claim result.flat_map(piece => piece.text.bytes) == typed.bytes

  var pieces = List<Piece>(), rest = typed
  for position, word in words_of(typed) {
    invariant pieces.flat_map(piece => piece.text.bytes) + rest.bytes == typed.bytes

    // Only spaces and marks come before the word, and it begins with neither.
    (before, some(after)) = rest.cut_text(word) else panic("the words are the answer's, in order")
    pieces.push(Piece { text: before, is_picked: false })
    pieces.push(Piece { text: word, is_picked: picks.has(position) })
    rest = after
  }

  pieces.push(Piece { text: rest, is_picked: false })
  pieces
}
