fn guess(from: Str, to: Str, word: Str) -> Text? {
  text_of(try by_analogy(letters_of(from), letters_of(to), letters_of(word)))
}

expect guess("rimani", "rimanki", "purini") == "purinki"
expect guess("rimanki", "rimanki", "purinki") == "purinki"
expect guess("hablé", "habló", "canté") == "cantó"
expect guess("ninasoma", "nilisoma", "ninapika") == "nilipika"
expect guess("rimani", "rimasaq", "purin") is none
expect guess("go", "went", "go") is none
expect guess("", "", "") is none
