expect words_of("Qayna ñuqa purirqani.") == ["Qayna", "ñuqa", "purirqani"]
expect words_of("¿qam llamkʼarqankichu?") == ["qam", "llamkʼarqankichu"]
expect words_of("ñuqa puri: .") == ["ñuqa", "puri:"]
expect words_of("pay “t'aqa-rqan”,") == ["pay", "t'aqa-rqan"]
expect words_of("¡\"’a-\"!;\u{a0}(b)\tc,d") == ["’a-", "(b)", "c,d"]
expect words_of("...").is_empty() and words_of("").is_empty()

expect form_of("takiq  ñuqa karqani.", [0, 2]) == "takiq karqani"
expect form_of(" qayna  purirqani.", []) == " qayna  purirqani."

expect VerbPlace.all.map(it => it.picks_in("¿ a b c ?")) == [[], [2], [0]]
expect VerbPlace.all.all(it => it.picks_in("...").is_empty())

expect with_pick([0, 3], 2, true) == [0, 2, 3] and with_pick([0, 3], 3, true) == [0, 3]
expect with_pick([0, 3], 0, false) == [3]

expect picks_fit("...", []) and picks_fit("a . b", [0, 1])

test "a pick doesn't fit if it names no word, is repeated or is out of order" {
  misfits: List<List<Int>> = [[2], [-1], [0, 2], [1, 1], [1, 0]]
  for picks in misfits { expect not picks_fit("a . b", picks) }
}

// A sentence is built from its words here, so what they are is known without splitting it.
table Spelling | text: Str {
  plain        | "puri"
  longer       | "puripuri"
  accented     | "N\u{303}uqa"
  glottal      | "'t'a-ʼ"
  long_vowel   | "puri:"
  joined       | "a.,b"
}

table Marks | text: Str {
  bare      | ""
  period    | "."
  every_one | ".,;!?¿¡\"“”"
}

table Gap | text: Str {
  space   | " "
  wide    | "\u{a0}\t "
  dotted  | " ... “ "
}

data Spoken { before: Marks, word: Spelling, after: Marks, gap: Gap, is_picked: Bool }

test "the form is the picked words, and just those are set off in the whole answer" (
  spoken: List<Spoken>,
) {
  var typed = "", bracketed = "", picks = List<Int>(), picked = List<Text>()
  for position, it in spoken {
    word = it.word.text
    shown = if it.is_picked { "[{word}]" } else { word }
    typed.add("{it.before.text}{word}{it.after.text}{it.gap.text}")
    bracketed.add("{it.before.text}{shown}{it.after.text}{it.gap.text}")
    if it.is_picked {
      picks.push(position)
      picked.push(word)
    }
  }

  expect words_of(typed) == spoken.map(it => it.word.text) and picks_fit(typed, picks)
  expect form_of(typed, picks) == if picked.is_empty() { typed } else { picked.join(" ") }
  expect pieces_of(typed, picks)
      .map(it => if it.is_picked { "[{it.text}]" } else { it.text })
      .join("")
    == bracketed
}

test "cutting any text into pieces never changes it" (typed: Text, picks: List<Int>) {
  expect pieces_of(typed, picks).map(it => it.text).join("") == typed
}
