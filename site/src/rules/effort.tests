// How much work Export does in a large notebook. In a test, CPU time isn't read from a clock. It's
// a count of calls and loop passes, so it's the same on any machine, however busy.
import json
import tasks
import ./cover { Cover }
import ./exports { contents }
import ./mentions { Mention, mentions, withheld_texts }
import ./notebook { Notebook }
import ./plan { Plan, Verb, Wording }
import ./record { Answer }
import ./samples { act, after_one_session, picked }
import ./sharing { Shared }
import ./starter { quechua_plan }

// A word of its own for each number, made of letters alone.
fn coined(number: Int) -> Text {
  syllables = ["pa", "ti", "ku", "ma", "ni", "su", "la", "ri", "wa", "yu"]
  number.zero_pad(3).bytes.map(digit => syllables[digit - '0']).join("")
}

// Each verb has 21 forms, and each form has one answer, whose other words are always the same.
fn large_notebook(
  verb_count: Int,
  private_count: Int,
  has_wordings: Bool,
  before: Str = "qayna ",
  after: Str = "",
) -> Notebook {
  var plan = Plan { ..quechua_plan(), verbs: [] }, verbs = List<Verb>(), answers = List<Answer>()
  for number in 0..verb_count {
    var verb = Verb { meaning: "{coined(number)}r" }
    plan.verbs = [verb]
    for slot, cell in plan.cells() {
      if has_wordings {
        words = "{verb.meaning}{coined(slot)}"
        verb.wordings.push(Wording { tense: cell.tense, subject: cell.subject, words })
      }

      question = "How would you say “Yesterday we {verb.words_for(cell.tense, cell.subject)}”?"
      answer = picked(cell, "{before}*{coined(number)}{coined(slot)}{after}", note: "said slowly")
      answers.push(Answer { ..answer, question })
    }

    verbs.push(verb)
  }

  cover = Cover { language: "Quechua", speaker: "Rosa", is_speaker_private: true }
  var notebook = after_one_session(cover, Plan { ..plan, verbs }, answers)
  for verb in verbs[..private_count] { act(edit notebook, :set_private(:verb(verb.meaning), true)) }
  notebook
}

// Each of these two fails the test if it takes more than the limit.
fn open_export(notebook: Notebook, limit: Duration) -> (List<Mention>, List<Text>) {
  limits = tasks.Limits { cpu: :total(limit) }
  tasks.isolated(limits: limits, () => (mentions(notebook), withheld_texts(notebook)))
}

fn download_tables(notebook: Notebook, limit: Duration) -> Text {
  limits = tasks.Limits { cpu: :total(limit) }
  tasks.isolated(limits: limits, () => contents(Shared(notebook), :tables))
}

// The limits are what was counted at commit ef6c116, which `stet eval --cost` prints.
test "a large notebook's Export opens, and its tables download, with no more work than they once took" {
  set_time_limit(120s)
  (verb_count, private_count, has_wordings, opening, downloading) = each(
    (200, 20, false, 3353ms, 1867ms),
    (200, 100, false, 9105ms, 4287ms),
    (200, 20, true, 4633ms, 2455ms),
    (500, 50, false, 20477ms, 11095ms),
  )
  notebook = large_notebook(verb_count, private_count, has_wordings)
  expect open_export(notebook, opening) == ([], [])
  expect download_tables(notebook, downloading).split_text("<section>").list().size - 1
    == verb_count - private_count
}

// The search needs up to about 200. Trying each secret on each text needs thousands.
const steps_per_byte = 500

type PrivateCount = Int where 0 <= it <= 60
type WordCount = Int where 0 <= it <= 6

test "the search's work goes by the notebook's size, however much is private or is worded alike" (
  private_count: PrivateCount,
  has_wordings: Bool,
  words_before: WordCount,
  words_after: WordCount,
) {
  set_time_limit(120s)
  (before, after) = ("qayna ".repeat(words_before), " karqan".repeat(words_after))
  notebook = large_notebook(60, private_count, has_wordings, before: before, after: after)
  steps = json.encode(notebook).size * steps_per_byte
  expect open_export(notebook, Duration.from_ms(steps / 1_000_000)) == ([], [])
}
