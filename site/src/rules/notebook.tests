import ./record { Entry }
import ./samples { act, at, made_up, me, plan_of }

const start = Moment.epoch()

fn begun(verbs: [Str], seed: Int = 1) -> Notebook {
  var notebook = Notebook(Cover { language: "Test" }, plan_of(verbs))
  notebook.apply(:begin(30), Occasion { now: start, seed })
  notebook
}

// Answers until there's nothing left to ask, and returns the prompts in order.
fn interview(edit notebook: Notebook, seed: u16, speak: fn(Cell, Int) -> Entry) -> List<Prompt> {
  var heard = List<Prompt>()
  loop {
    prompt = copy (notebook.record.prompt else return heard)
    entry = speak(prompt.cell, heard.count(it => it.cell == prompt.cell))
    heard.push(prompt)
    notebook.apply(:reply(prompt, :answered(entry)), Occasion {
      now: start,
      seed: seed + heard.size * 7919,
    })
  }
}

test "a sure and regular speaker is asked each form once, with the verbs mixed" (seed: u16) {
  var notebook = begun(["walk", "sing", "speak"], seed)
  heard = interview(edit notebook, seed, (cell, _) => Entry { typed: made_up(cell) })
  expect heard.size == 18 and Set.of(heard.map(it => it.cell)).size == 18
  for i in 1..12 { expect heard[i].cell.verb != heard[i - 1].cell.verb }
}

test "the order differs from one session to another" {
  var first = begun(["walk", "sing"], 1), second = begun(["walk", "sing"], 2)
  expect interview(edit first, 1, (cell, _) => Entry { typed: made_up(cell) }).map(it => it.cell)
    != interview(edit second, 2, (cell, _) => Entry { typed: made_up(cell) }).map(it => it.cell)
}

test "an unsure answer comes back later in other words, even if it was the last" (seed: u16) {
  var notebook = begun(["walk"], seed)
  heard = interview(edit notebook, seed, (cell, times) => Entry {
    typed: made_up(cell),
    is_unsure: cell == at("walk") and times == 0,
  })

  asked = heard.filter(it => it.cell == at("walk")).map(it => it.question)
  expect asked.sorted() == ["Now I walk", "Today I walk"]
  expect notebook.survey().finding(at("walk")).standing == :confirmed
}

test "an odd form is rechecked, and a third asking waits for another session" (seed: u16) {
  odd = at("sing", me, "past")
  var notebook = begun(["walk", "sing", "speak"], seed)
  _ = interview(edit notebook, seed, (cell, times) => Entry {
    typed: if cell == odd and times == 0 { "{made_up(cell)}ish" } else { made_up(cell) },
  })

  expect notebook.record.forms(odd) == ["sing-1SG-pastish", "sing-1SG-past"]
  expect notebook.survey().finding(odd).standing == :due(:differs)
}

// The speaker is sometimes unsure and sometimes odd, in the same places in both sessions.
test "the words around a form never cause or prevent a recheck" (
  turns: [(u8, List<u8>, List<u8>); 12],
  seed: u16,
) {
  var bare = begun(["walk", "sing", "speak"], seed), wordy = copy bare, asked = 0
  while bare.record.prompt is some(waiting) {
    prompt = copy waiting
    (kind, before, after) = turns[asked % turns.size]
    form = if kind % 4 == 1 { "{made_up(prompt.cell)}ish" } else { made_up(prompt.cell) }
    words = before.map(it => "w{it % 3}") + [form] + after.map(it => "w{it % 3}")
    entry = Entry { typed: form, is_unsure: kind % 4 == 2 }
    sentence = Entry { ..entry, typed: "{words.join(" ")}.", picks: [before.size] }
    asked += 1
    occasion = Occasion { now: start, seed: seed + asked }
    bare.apply(:reply(prompt, :answered(entry)), occasion)
    wordy.apply(:reply(prompt, :answered(sentence)), occasion)
    expect wordy.record.prompt == bare.record.prompt and wordy.survey() == bare.survey()
  }

  expect asked >= 18
}

type Step = say(u8, Bool) | skip | decline_form | decline_verb | wait(u8) | extend | end | begin

// This keeps its own account of what the speaker has heard, and doesn't trust the record's.
test "whatever happens in the room, the promises to the speaker hold" (
  steps: List<Step>,
  seed: u16,
) {
  var notebook = begun(["walk", "sing"], seed), now = start
  var said = List<(Cell, Text)>(), refused = List<Scope>()
  for i, step in steps {
    occasion = Occasion { now, seed: seed + i }
    match step {
      :wait(minutes) => now = now + 1m * Int(minutes % 20)
      :extend => notebook.apply(:extend, occasion)
      :end => notebook.apply(:end, occasion)
      :begin => notebook.apply(:begin(30), occasion)
      else => {
        prompt = copy (notebook.record.prompt else continue)
        reply = reply_for(step, prompt.cell)
        if reply is :answered(entry) { said.push((prompt.cell, entry.typed)) }
        if reply is :declined(scope, _) { refused.push(scope) }
        notebook.apply(:reply(prompt, reply), occasion)
      }
    }

    expect notebook.record.answers.map(it => (it.cell, it.typed)) == said
    if notebook.record.prompt is some(next) {
      expect not refused.has(:form(next.cell)) and not refused.has(:verb(next.cell.verb))
      expect not said[max(0, said.size - 3)..].any(it => it.0 == next.cell)
      expect not next.question.contains("§")
    }
  }

  expect json.decode<Notebook>(json.encode(notebook)) == notebook
}

fn reply_for(step: Step, cell: Cell) -> Reply {
  match step {
    :say(word, is_unsure) => :answered(Entry { typed: " §{word % 3}", is_unsure })
    :decline_form => :declined(:form(cell), false)
    :decline_verb => :declined(:verb(cell.verb), false)
    else => :skipped
  }
}

test "the question on the screen can be finished after the time is up, and is the last" {
  var notebook = begun(["walk"])
  late = Occasion { now: start + 31m, seed: 0 }
  prompt = copy (notebook.record.prompt else panic("a session begins with a question"))
  notebook.apply(:reply(prompt, :answered(Entry { typed: "purini" })), late)
  expect notebook.record.answers.size == 1 and notebook.record.prompt is none

  notebook.apply(:extend, late)
  expect notebook.record.prompt is not none
}

test "a reply that's sent twice counts once" {
  var notebook = begun(["walk"])
  prompt = copy (notebook.record.prompt else panic("a session begins with a question"))
  for _ in 0..2 {
    notebook.apply(:reply(prompt, :answered(Entry { typed: "purini" })), Occasion {
      now: start,
      seed: 0,
    })
  }

  expect notebook.record.answers.size == 1
}

test "a session with no answers isn't counted" {
  var notebook = begun(["walk"])
  act(edit notebook, :end)
  expect notebook.sessions.is_empty() and notebook.record.prompt is none
}

test "what has been declined can't be taken out of the plan" {
  var notebook = Notebook(Cover { language: "Test" }, plan_of(["walk", "die", "sing"]))
  act(edit notebook, :decline(:verb("die")))
  act(edit notebook, :decline(:form(at("sing"))))
  for part in [Part.verb("die"), :verb("sing"), :subject(me), :tense("present")] {
    expect notebook.remove(part) fails Refusal { .. }
  }

  notebook.remove(:verb("walk"))
  notebook.remove(:tense("past"))
  expect notebook.plan.cells().size == 6
}

test "a recheck tends to come among the new forms, neither at once nor at the end" {
  var gaps = List<Int>()
  for seed in 0..21 {
    var notebook = begun(["a", "b", "c", "d", "e", "f", "g"], seed)
    first = copy (notebook.record.prompt else panic("a session begins with a question")).cell
    heard = interview(edit notebook, u16(seed), (cell, times) => Entry {
      typed: made_up(cell),
      is_unsure: cell == first and times == 0,
    })

    expect heard.size == 43
    gaps.push(heard.find_last_where(it => it.cell == first) else 0)
  }

  gaps.sort()
  expect gaps[0] > 7 and gaps[10] < 20
}

test "a session goes on when the verb of its waiting question is declined" {
  var notebook = begun(["walk", "sing"])
  verb = copy (notebook.record.prompt else panic("a session begins with a question")).cell.verb
  notebook.apply(:decline(:verb(verb)), Occasion { now: start, seed: 0 })
  heard = interview(edit notebook, 0, (cell, _) => Entry { typed: made_up(cell) })
  expect heard.size == 6 and heard.all(it => it.cell.verb != verb)
}

test "the waiting question's verb can't be taken out of the plan" {
  var notebook = begun(["walk"])
  expect notebook.apply(:remove(:verb("walk")), Occasion { now: start, seed: 0 }) fails Refusal {
    reason: "That has been asked about, so it has to stay.",
  }

  expect notebook.plan.verbs.size == 1
}
