// Guesses a form the way that a learner does: rimani is to rimanki as purini is to purinki. It
// knows nothing about any one language, except that words tend to change at their edges.

// Makes the change that turns `from` into `to` on `word`, at its end or else at its start. It's
// none if `word` doesn't have the part that changes.
pub fn by_analogy(from: [Char], to: [Char], word: [Char]) -> List<Char>? {
  with_new_ending(from, to, word) else with_new_beginning(from, to, word)
}

fn with_new_ending(from: [Char], to: [Char], word: [Char]) -> List<Char>? {
  var shared = 0
  while shared < min(from.size, to.size) and from[shared] == to[shared] { shared += 1 }

  kept = word.size - (from.size - shared)
  if shared == 0 or kept <= 0 or word[kept..] != from[shared..] { return none }
  word[..kept] + to[shared..]
}

fn with_new_beginning(from: [Char], to: [Char], word: [Char]) -> List<Char>? {
  backward = try with_new_ending(from.reversed(), to.reversed(), word.reversed())
  backward.reversed()
}

pub fn text_of(letters: [Char]) -> Text {
  var text = ""
  for letter in letters { text.push_char(letter) }
  text
}
