// A question template is a sentence with the slots {person} and {verb}.
import unicode

pub const person_slot = `{person}`
pub const verb_slot = `{verb}`

// Says what's wrong with a template, in words for the researcher.
pub fn problem(template: Str) -> Text? {
  rest = fill(template, "", "")
  if rest.has('{') or rest.has('}') {
    return "“{template}” has a slot that isn't {person_slot} or {verb_slot}."
  }

  for slot in [person_slot, verb_slot] {
    if not template.contains(slot) { return "“{template}” needs {slot} in it." }
  }

  none
}

// The words that go in aren't searched for slots themselves.
pub fn fill(template: Str, person: Str, verb: Str) -> Text {
  var parts = List<Text>()
  for part in template.split_text(verb_slot) { parts.push(part.replace(person_slot, person)) }
  parts.join(verb)
}

// Reads templates that were typed one to a line.
pub fn from_lines(text: Str) -> List<Text> {
  var templates = List<Text>()
  for line in text.lines() {
    template = unicode.trim(line)
    if not template.is_empty() { templates.push(template) }
  }

  templates
}

expect fill(`Say “{person} {verb}”, {person}?`, "we", "sing") == "Say “we sing”, we?"
expect fill(`{person} {verb}`, `{verb}`, `{person}`) == `{verb} {person}`
expect problem(`{verb} {person}`) is none
expect problem(`I {verb}`) == `“I {verb}” needs {person} in it.`
expect problem(`{person} ran`) == `“{person} ran” needs {verb} in it.`
expect problem(`{person} {verbs}`) == `“{person} {verbs}” has a slot that isn't {person} or {verb}.`
expect from_lines(" a \n\n b\r\n") == ["a", "b"]
