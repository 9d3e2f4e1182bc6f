// The places in a table of verb forms.
import json { Json }
import unicode

pub table Person | digit: Int | label: Str {
  first          | 1          | "1st"
  second         | 2          | "2nd"
  third          | 3          | "3rd"
}

pub table Number | gloss: Str {
  singular       | "SG"
  dual           | "DU"
  plural         | "PL"
}

// Who does the action. `kind` tells apart two that share a person and a number, as Quechua's
// inclusive and exclusive "we" do.
pub data Subject { person: Person, number: Number, kind: Text = "" }

// One form to ask for. It's known by its names and not by a position, so what has been said about
// it still applies after the plan is edited.
pub data Cell { verb: Text, subject: Subject, tense: Text }

pub Cell is Json

// What a speaker's wish applies to.
pub type Scope = form(Cell) | verb(Text)

// The subject as a linguist writes it, such as 1PL.INCL.
pub fn Subject.gloss(self) -> Text {
  base = "{@person.digit}{@number.gloss}"
  if @kind.is_empty() { base } else { "{base}.{unicode.upper(@kind)}" }
}

pub fn Cell.label(self) -> Text { "{@verb}, {@subject.gloss()}, {@tense}" }

pub fn Scope.verb_name(self) -> Text {
  match self {
    :form(cell) => cell.verb
    :verb(verb) => verb
  }
}

// Whether any of the scopes takes in this cell.
pub fn Cell.is_within(self, scopes: [Scope]) -> Bool {
  claim result == any scope in scopes { scope == :form(self) or scope == :verb(@verb) }

  scopes.has(:form(self)) or scopes.has(:verb(@verb))
}

// How much hearing one question would lead the answer to the other. The verb counts most, since its
// stem is what a speaker is likeliest to echo.
pub fn likeness(a: Cell, b: Cell) -> Int {
  claim (result == 0) == (a.verb != b.verb and a.subject != b.subject and a.tense != b.tense)
  claim (result >= 4) == (a.verb == b.verb)

  verb = if a.verb == b.verb { 4 } else { 0 }
  subject = if a.subject == b.subject { 2 } else { 0 }
  tense = if a.tense == b.tense { 1 } else { 0 }
  verb + subject + tense
}
