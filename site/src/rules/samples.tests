// Small plans and cells that the tests of the rules share.
import ./cell { Cell, Subject }
import ./plan { Plan, Pronoun, Tense, Verb }

pub const me = Subject { person: :first, number: :singular }
pub const you = Subject { person: :second, number: :singular }
pub const she = Subject { person: :third, number: :singular }

pub fn at(verb: Str, subject: Subject = me, tense: Str = "present") -> Cell {
  Cell { verb, subject, tense }
}

// Three subjects and two tenses, so six forms to a verb.
pub fn plan_of(meanings: [Str]) -> Plan {
  Plan {
    verbs: meanings.map(meaning => Verb { meaning }),
    pronouns: [
      Pronoun { subject: me, words: "I" },
      Pronoun { subject: you, words: "you" },
      Pronoun { subject: she, words: "she" },
    ],
    tenses: [
      Tense { name: "present", templates: [`Now {person} {verb}`, `Today {person} {verb}`] },
      Tense { name: "past", templates: [`Once {person} {verb}`] },
    ],
  }
}
