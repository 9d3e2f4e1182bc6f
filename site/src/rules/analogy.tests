fn guess(from: Str, to: Str, word: Str) -> Text? {
  text_of(try by_analogy(from.char_list(), to.char_list(), word.char_list()))
}

expect guess("rimani", "rimanki", "purini") == "purinki"
expect guess("rimanki", "rimanki", "purinki") == "purinki"
expect guess("hablé", "habló", "canté") == "cantó"
expect guess("ninasoma", "nilisoma", "ninapika") == "nilipika"
expect guess("rimani", "rimasaq", "purin") is none
expect guess("go", "went", "go") is none
expect guess("", "", "") is none
