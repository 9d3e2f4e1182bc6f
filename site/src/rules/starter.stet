// A plan to begin from, with the persons and tenses of Quechua and its questions in English.
import ./cell { Subject }
import ./plan { Plan, Pronoun, Tense, Verb, Wording }

pub const letters = "ñ ʼ ʰ ʃ χ ŋ"

const she = Subject { person: :third, number: :singular }

pub fn english_verb(meaning: Str, past: Str) -> Verb {
  wordings = [
    Wording { tense: "present", subject: she, words: "{meaning}s" },
    Wording { tense: "past", subject: none, words: past },
  ]
  Verb { meaning, wordings }
}

pub fn quechua_plan() -> Plan {
  verbs = [("walk", "walked"), ("sing", "sang"), ("work", "worked"), ("speak", "spoke")]
  Plan {
    verbs: verbs.map(((meaning, past)) => english_verb(meaning, past)),
    pronouns: [
      Pronoun { subject: Subject { person: :first, number: :singular }, words: "I" },
      Pronoun { subject: Subject { person: :second, number: :singular }, words: "you" },
      Pronoun { subject: she, words: "she" },
      Pronoun {
        subject: Subject { person: :first, number: :plural, kind: "incl" },
        words: "we (you too)",
      },
      Pronoun {
        subject: Subject { person: :first, number: :plural, kind: "excl" },
        words: "we (but not you)",
      },
      Pronoun { subject: Subject { person: :second, number: :plural }, words: "you all" },
      Pronoun { subject: Subject { person: :third, number: :plural }, words: "they" },
    ],
    tenses: [
      tense("present", "Every day", "These days"),
      tense("past", "Yesterday", "Last week"),
      tense("future", "Tomorrow", "Next week", helper: "will "),
    ],
  }
}

fn tense(name: Str, when: Str, other_when: Str, helper: Str = "") -> Tense {
  clause = "\{person} {helper}\{verb}"
  Tense {
    name,
    templates: [
      "How would you say “{when} {clause}”?",
      "What would you tell a neighbor for “{other_when} {clause}”?",
    ],
  }
}

expect quechua_plan().is_sound() and quechua_plan().cells().size == 84
