// What the researcher supplies: the meanings, the persons, the tenses and how to ask about them. A
// plan holds no answers, so a question that's made from it can't show one.
import json { Json }
import unicode
import ./cell { Cell, Subject }
import ./sentence { VerbPlace }
import ./template

// How a verb is put in the language of the interview, as "walked" is for the past of "walk". With
// no subject, it stands for every subject that has no wording of its own.
pub data Wording { tense: Text, subject: Subject?, words: Text }
pub data Verb { key meaning: Text, wordings: List<Wording> = [] }
pub data Pronoun { subject: Subject, words: Text }
pub data Tense { key name: Text, templates: List<Text> }

pub data Plan {
  verbs: List<Verb> = [],
  pronouns: List<Pronoun> = [],
  tenses: List<Tense> = [],
  verb_place: VerbPlace = :whole_answer,
}

pub Plan is Json

pub type PlanEdit =
  | add_verb(meaning: Text)
  | set_wording(meaning: Text, tense: Text, subject: Subject?, words: Text)
  | add_pronoun(subject: Subject, words: Text)
  | set_pronoun_words(subject: Subject, words: Text)
  | add_tense(name: Text, lines: Text)
  | set_templates(name: Text, lines: Text)
  | set_verb_place(VerbPlace)

pub type Part = verb(Text) | subject(Subject) | tense(Text)

// A change that was refused, with the reason in words for the researcher.
pub data Refusal { reason: Text }

pub spec fn Plan.has_verb(self, meaning: Str) -> Bool {
  any verb in @verbs { verb.meaning == meaning }
}

pub spec fn Plan.has(self, cell: Cell) -> Bool {
  @has_verb(cell.verb)
    and (any pronoun in @pronouns { pronoun.subject == cell.subject })
    and (any tense in @tenses { tense.name == cell.tense })
}

pub spec fn Plan.has_templates(self) -> Bool {
  every tense in @tenses { not tense.templates.is_empty() }
}

// Every form in the plan, by verb, then tense, then subject.
pub fn Plan.cells(self) -> List<Cell> {
  claim every cell: Cell { result.has(cell) == @has(cell) }

  var cells = List<Cell>()
  for verb in @verbs {
    for tense in @tenses {
      for pronoun in @pronouns {
        cells.push(Cell { verb: verb.meaning, subject: pronoun.subject, tense: tense.name })
      }
    }
  }

  cells
}

// Each way to ask for a form. There are none if it isn't in the plan.
pub fn Plan.questions(self, cell: Cell) -> List<Text> {
  claim if @has_templates() { result.is_empty() == not @has(cell) }

  verb = @verbs.first_where(it => it.meaning == cell.verb) else return []
  pronoun = @pronouns.first_where(it => it.subject == cell.subject) else return []
  tense = @tenses.first_where(it => it.name == cell.tense) else return []
  words = verb.words_for(cell.tense, cell.subject)
  tense.templates.map(it => template.fill(it, pronoun.words, words))
}

pub fn Verb.wording(self, tense: Str, subject: Subject?) -> Text? {
  found = try @wordings.first_where(it => it.tense == tense and it.subject == subject)
  found.words
}

pub fn Verb.words_for(self, tense: Str, subject: Subject?) -> Text {
  words = @wording(tense, subject) else @wording(tense, none) else @meaning
  unicode.trim(words)
}

pub fn Plan.apply(edit self, how: PlanEdit) {
  match how {
    :add_verb(meaning) => @add_verb(meaning)
    :set_wording(meaning, tense, subject, words) => @set_wording(meaning, tense, subject, words)
    :add_pronoun(subject, words) => @add_pronoun(subject, words)
    :set_pronoun_words(subject, words) => @set_pronoun_words(subject, words)
    :add_tense(name, lines) => @add_tense(name, lines)
    :set_templates(name, lines) => @set_templates(name, lines)
    :set_verb_place(place) => @verb_place = place
  }
}

pub fn Plan.remove(edit self, part: Part) {
  match part {
    :verb(meaning) => @verbs.retain(verb => verb.meaning != meaning)
    :subject(subject) => @pronouns.retain(pronoun => pronoun.subject != subject)
    :tense(name) => @tenses.retain(tense => tense.name != name)
  }
}

pub fn is_in_part(cell: Cell, part: Part) -> Bool {
  match part {
    :verb(meaning) => cell.verb == meaning
    :subject(subject) => cell.subject == subject
    :tense(name) => cell.tense == name
  }
}

// Blank words go back to the more general wording. Others aren't trimmed until they're used, since
// this is called at each key.
fn Plan.set_wording(edit self, meaning: Str, tense: Str, subject: Subject?, words: Str) {
  for edit verb in @verbs {
    if verb.meaning != meaning { continue }
    verb.wordings.retain(it => it.tense != tense or it.subject != subject)
    if not unicode.trim(words).is_empty() { verb.wordings.push(Wording { tense, subject, words }) }
  }
}

fn Plan.add_verb(edit self, meaning: Str) {
  name = new_name(meaning, "meaning", @verbs.map(it => it.meaning))
  @verbs.push(Verb { meaning: name })
}

fn Plan.add_pronoun(edit self, subject: Subject, words: Str) {
  _ = new_name(subject.gloss(), "person", @pronouns.map(it => it.subject.gloss()))
  @pronouns.push(Pronoun { subject, words: filled(words, "words for this person") })
  @pronouns.sort_by(it => (Int(it.subject.number), Int(it.subject.person)))
}

fn Plan.set_pronoun_words(edit self, subject: Subject, words: Str) {
  trimmed = filled(words, "words for this person")
  for edit pronoun in @pronouns {
    if pronoun.subject == subject { pronoun.words = trimmed }
  }
}

fn Plan.add_tense(edit self, name: Str, lines: Str) {
  fresh = new_name(name, "name of the tense", @tenses.map(it => it.name))
  @tenses.push(Tense { name: fresh, templates: checked_templates(lines) })
}

fn Plan.set_templates(edit self, name: Str, lines: Str) {
  templates = checked_templates(lines)
  for edit tense in @tenses {
    if tense.name == name { tense.templates = templates }
  }
}

fn filled(text: Str, what: Str) -> Text {
  trimmed = unicode.trim(text)
  if trimmed.is_empty() { fail Refusal { reason: "Type the {what} first." } }
  trimmed
}

// Names that differ only in case count as the same, or a declined verb could come back as "Die".
fn new_name(text: Str, what: Str, taken: [Text]) -> Text {
  name = filled(text, what)
  if taken.first_where(it => unicode.name_key(it) == unicode.name_key(name)) is some(other) {
    fail Refusal { reason: "“{other}” is already in the plan." }
  }

  name
}

fn checked_templates(lines: Str) -> List<Text> {
  templates = template.from_lines(lines)
  if templates.is_empty() { fail Refusal { reason: "Write at least one question." } }
  for line in templates {
    if template.problem(line) is some(reason) { fail Refusal { reason } }
  }

  templates
}

// Whether its names are distinct, and each tense has a template.
pub fn Plan.is_sound(self) -> Bool {
  claim if result { @has_templates() }

  are_distinct(@verbs.map(it => it.meaning))
    and are_distinct(@pronouns.map(it => it.subject.gloss()))
    and are_distinct(@tenses.map(it => it.name))
    and @tenses.all(tense => not tense.templates.is_empty())
}

fn are_distinct(names: [Text]) -> Bool {
  Set.of(names.map(name => unicode.name_key(name))).size == names.size
}
