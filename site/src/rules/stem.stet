// Finds the beginning that a verb's forms share, so that a table can make their endings stand out.
import unicode

const least_forms = 4

// The longest beginning that at least three quarters of the forms have. It never ends between a
// letter and its accent in the form that it's taken from.
pub fn shared_beginning(forms: [Text]) -> Text {
  if forms.size < least_forms { return "" }
  var best = ""
  for form in forms {
    var beginning = ""
    for letter in unicode.graphemes(form) {
      beginning.add(letter)
      if beginning.size <= best.size { continue }
      if forms.count(other => other.starts_with(beginning)) * 4 < forms.size * 3 { break }
      best = beginning
    }
  }

  best
}

// The form in two parts. The first is empty unless the form has that beginning.
pub fn split(form: Str, beginning: Str) -> (Str, Str) {
  size = unicode.grapheme_count(beginning)
  if unicode.first_graphemes(form, size) != beginning { return ("", form) }
  (beginning, form.strip_prefix(beginning) else panic("the form begins so"))
}

expect shared_beginning(["purini", "purinki", "purirqan"]) == ""
expect shared_beginning(["hamun", "purini", "purisaq", "purirqan"]) == "puri"
expect shared_beginning(["ninasoma", "unasoma", "anasoma", "tunasoma"]) == ""
expect split("purini", "puri") == ("puri", "ni")
expect split("puri\u{301}n", "puri") == ("", "puri\u{301}n")

test "splitting a form never changes it" (form: Text, others: List<Text>) {
  (beginning, rest) = split(form, shared_beginning(others + [form, form, form]))
  expect "{beginning}{rest}" == form
}
