import ./cell { Scope }
import ./change { Change }
import ./notebook { Occasion }
import ./record { Answer, Entry }
import ./samples { act, at, me, notebook_with, picked, said, she, you }
import ./secrets { Secrets, has_secret, secrets_of }
import ./sentence { VerbPlace, words_of }
import ./sharing { public_text }

fn sample() -> Notebook {
  var notebook = notebook_with(
    ["walk"],
    [
      said(at("walk"), "purini"),
      said(at("walk", you, "past"), "purirqanki ", note: "said <softly>, twice"),
      Answer { ..said(at("walk", she), "pruin"), is_slip: true },
      said(at("walk", you, "past"), "Puriranki", is_unsure: true),
    ],
  )
  act(edit notebook, :decline(:form(at("walk", she, "past"))))
  act(edit notebook, :set_private(:form(at("walk", me, "past")), true))
  notebook
}

test "the spreadsheet has every answer as it was typed" {
  rows = csv.rows(contents(Shared(sample()), :answers), ',').map(row => row.join("|"))
  expect rows == [
    "session|meaning|person|number|gloss|tense|question|form|note|unsure|typing slip|sentence",
    "1|walk|1|singular|1SG|present|Q|purini||no|no|purini",
    "1|walk|2|singular|2SG|past|Q|purirqanki |said <softly>, twice|no|no|purirqanki ",
    "1|walk|3|singular|3SG|present|Q|pruin||no|yes|pruin",
    "1|walk|2|singular|2SG|past|Q|Puriranki||yes|no|Puriranki",
  ]
}

test "the tables put each form in its place, and escape it" {
  page = contents(Shared(sample()), :tables)
  expect page.contains("From 1 session with Rosa.")
  expect page.contains("‘walk’</span></small></td><th>present</th><th>past</th>")
  expect page.contains(
    "I</small></th><td><p><i>purini</i></p><small></small></td><td><small>Withheld</small>"
  )
  expect page.contains(
    "<p><i>purirqanki </i></p><p><i>Puriranki</i></p><small>Marked as unsure</small></td></tr>"
  )
  expect page.contains("<small>Not yet answered</small></td><td><small>Declined</small></td></tr>")
  expect page.contains("said &lt;softly&gt;, twice") and not page.contains("pruin")
}

fn with_sentences() -> Notebook {
  notebook_with(
    ["walk", "sing"],
    [
      picked(at("walk"), "=<qayna> ñuqa *purini.", note: "slowly"),
      picked(at("sing"), "*takiq  ñuqa *karqani"),
      picked(at("walk"), "*purini!"),
      picked(at("walk", you), "*purinki "),
      picked(at("walk", she), "pay purin."),
      picked(at("sing", you), "..."),
      Answer { ..picked(at("sing", she), "pay *tkain"), is_slip: true },
    ],
  )
}

test "the spreadsheet has each form, and ends with each whole answer, made safe" {
  rows = csv.rows(contents(Shared(with_sentences()), :answers), ',')
  form = rows[0].find("form") else panic("the CSV has that heading")
  expect rows.map(row => "{row[form]}|{row[row.size - 1]}") == [
    "form|sentence", "purini|'=<qayna> ñuqa purini.", "takiq karqani|takiq  ñuqa karqani",
    "purini|purini!", "purinki|purinki ", "pay purin.|pay purin.", "...|...", "tkain|pay tkain",
  ]
}

test "under a verb's table comes each answer that has a pick and is more than its form" {
  page = contents(Shared(with_sentences()), :tables)
  expect page.contains("<td><p><i>purini</i></p><small>Confirmed</small></td>")
  lists = page.split_text("</table></div>").list()[1..].map(it => it.cut_text("</section>").0)
  expect lists[0] == """
    <ul class='sentences'><li><i dir='auto'>=&lt;qayna&gt; ñuqa <b>purini</b>.</i> (walk, 1SG, present)</li>
    <li><i dir='auto'><b>purini</b>!</i> (walk, 1SG, present)</li>
    </ul><ul><li><i>purini</i> (walk, 1SG, present): slowly</li></ul>
    """
  expect lists[1] == """
    <ul class='sentences'><li><i dir='auto'><b>takiq</b>  ñuqa <b>karqani</b></i> (sing, 1SG, present)</li>
    </ul>
    """
}

test "a notebook file keeps the picks, and is refused if one doesn't fit its answer" {
  text = contents(Shared(with_sentences()), :notebook)
  expect read_notebook(text) == with_sentences()
  expect read_notebook(text.replace("takiq  ñuqa karqani", "takiq karqani")) fails Refusal { .. }
  for picks in ["[0,3]", "[-1]", "[2,0]", "[2,2]", "[0.5]"] {
    expect read_notebook(text.replace("[0,2]", picks)) fails Refusal { .. }
  }
}

test "the tables end with the same list, which has nothing declined or withheld" {
  (_, rest) = contents(Shared(sample()), :tables).cut_text("<h2>The next session</h2>\n")
  expect rest == """
    <ol><li>Once you walk <small>walk, 2SG, past. Marked as unsure.</small></li>
    <li>Now you walk <small>walk, 2SG, present. Not yet answered.</small></li>
    <li>Now she walk <small>walk, 3SG, present. Not yet answered.</small></li>
    </ol>
    </body></html>
    """
}

test "the list has questions and no answers" {
  expect contents(Shared(sample()), :agenda) == """
    Quechua: the next session

    [ ] Once you walk
        walk, 2SG, past. Marked as unsure.

    [ ] Now you walk
        walk, 2SG, present. Not yet answered.

    [ ] Now she walk
        walk, 3SG, present. Not yet answered.

    """
}

// Two notebooks that differ only in what's private have to give the same bytes, so long as both or
// neither have the word of the recorded question, "Q", among their private words.
test "no export depends on anything private" (secret: Text, note: Text, is_unsure: Bool) {
  bare = unicode.trim_where(secret, c => not unicode.is_word_char(c) or c == 'ʼ')
  other = if bare is "q" | "Q" { "Q" } else { "purinki" }
  for format in Format.all {
    expect contents(with_secrets(secret, note, is_unsure), format)
      == contents(with_secrets(other, "", false), format)
  }
}

fn with_secrets(secret: Str, note: Str, is_unsure: Bool) -> Shared {
  verb = "taboo {secret}"
  var notebook = notebook_with(
    ["walk", verb, "sing"],
    [
      said(at("walk"), "purini"),
      said(at("walk", you), secret, note: note, is_unsure: is_unsure),
      said(at(verb), secret, note: note, is_unsure: is_unsure),
      said(at("sing"), "takini"),
      said(at("sing", you), "takinki"),
    ],
  )
  act(edit notebook, :edit_cover(:speaker(secret)))
  act(edit notebook, :edit_cover(:is_speaker_private(true)))
  act(edit notebook, :set_private(:form(at("walk", you)), true))
  act(edit notebook, :set_private(:form(at(verb, she)), true))
  act(edit notebook, :set_private(:verb(verb), true))
  act(edit notebook, :decline(:form(at(verb, you))))
  if is_unsure { act(edit notebook, :decline(:form(at("walk", you)))) }
  Shared(notebook)
}

test "no export depends on the words around a form, once one of them is private" (
  before: List<Text>,
  after: Text,
) {
  for format in Format.all {
    expect contents(with_rosa(before.join(" "), after), format)
      == contents(with_rosa("", ""), format)
  }
}

fn with_rosa(before: Str, after: Str) -> Shared {
  opening = "{before} Rosa"
  picks: List<Int> = [words_of(opening).size]
  var notebook =
    notebook_with(["walk"], [Answer { ..said(at("walk"), "{opening} purini {after}"), picks }])
  act(edit notebook, :edit_cover(:is_speaker_private(true)))
  Shared(notebook)
}

test "a withheld sentence stays so in a notebook that's opened from the file, and has no picks" {
  shared = with_rosa("qayna", "")
  text = contents(shared, :notebook)
  expect text.contains(`"form":"purini","picks":[],"sentence":"[withheld]"`)

  var opened = read_notebook(text)
  act(edit opened, :set_picks(0, [0]))
  for format in Format.all {
    expect contents(Shared(opened), format) == contents(shared, format)
  }

  expect read_notebook(text.replace(`"picks":[]`, `"picks":[0]`)) fails Refusal { .. }
}

test "a notebook file opens again with its answers and its refusals, and asks nothing withheld" {
  var expected = sample()
  act(edit expected, :decline(:form(at("walk", me, "past"))))
  expect read_notebook(contents(Shared(sample()), :notebook)) == expected
}

test "any other file is refused" {
  twice = json.encode(notebook_with(["walk", "Walk"], []))
  wordless = json.encode(notebook_with(["walk"], [])).replace(`["Once {person} {verb}"]`, "[]")
  for text in ["", "[]", `{"cover":1}`, twice[..], wordless[..]] {
    expect read_notebook(text) fails Refusal { .. }
  }
}

test "a file is named after its language" {
  var notebook = sample()
  act(edit notebook, :edit_cover(:language("Quechua (Cusco/Collao)")))
  expect file_name(Shared(notebook), :answers) == "quechua-cusco-collao-answers.csv"
}

test "a question that was written into a file by hand isn't put" {
  text = json.fill(
    `{"cover":?,"plan":?,"record":{"prompt":{"cell":?,"question":"Was it purini"}}}`,
    sample().cover,
    sample().plan,
    at("walk"),
  )
  expect json.decode<Notebook>(text).record.prompt is not none
  expect read_notebook(text).record.prompt is none
}

type Step = say(Entry) | decline(is_verb: Bool, is_private: Bool) | hide(is_verb: Bool) | add(Text)

test "any notebook's file opens again, with each answer that isn't private and no refused question" (
  steps: List<Step>,
) {
  var notebook = notebook_with(["walk", "sing", "die"], [])
  occasion = Occasion { now: Moment.epoch(), seed: steps.size }
  notebook.apply(:begin(30), occasion)
  for step in steps {
    prompt = copy (notebook.record.prompt else break)
    scopes = [Scope.form(prompt.cell), :verb(prompt.cell.verb)]
    change: Change = match step {
      :say(entry) => :reply(prompt, :answered(entry))
      :decline(is_verb, is_private) => :reply(prompt, :declined(scopes[Int(is_verb)], is_private))
      :hide(is_verb) => :set_private(scopes[Int(is_verb)], true)
      :add(meaning) => :edit_plan(:add_verb(meaning))
    }

    notebook.apply(change, occasion) catch _ { expect step is :add(_) }
  }

  record = notebook.record
  opened = read_notebook(contents(Shared(notebook), :notebook))
  secrets = secrets_of(notebook)
  expect opened.record.answers
    == record.answers.filter(it => not record.is_private(it.cell)).map(it => Answer {
      ..public_sentence(it, secrets),
      question: public_text(it.question, secrets),
      note: public_text(it.note, secrets),
    })

  expect opened.plan.cells().filter(it => not opened.record.is_declined(it))
    == notebook.plan.cells().filter(it => not record.is_declined(it) and not record.is_private(it))
}

// The proof that the copy can be made supposes that memory lasts, and doesn't cover the files.
test "the copy and its files can be made, whatever was typed and whichever of it is private" (
  speaker: Text,
  meaning: Text,
  texts: List<(Text, Text, Text, Bool)>,
) {
  var answers = List<Answer>()
  for turn, (typed, note, question, is_picked) in texts {
    cell = at(["walk", meaning[..]][turn % 2], [me, you, she][turn % 3])
    sentence = "{typed} {if turn % 5 == 0 { speaker } else { "" }}"
    picks = if is_picked { VerbPlace.first_word.picks_in(sentence) } else { [] }
    answers.push(Answer { ..said(cell, sentence, note: note), question, picks })
  }

  var notebook = notebook_with(["walk", meaning], answers)
  act(edit notebook, :edit_cover(:speaker(speaker)))
  act(edit notebook, :edit_cover(:is_speaker_private(true)))
  act(edit notebook, :set_private(:verb(meaning), true))
  act(edit notebook, :set_private(:form(at("walk", you)), true))
  shared = Shared(notebook)
  expect shared.notebook.record.answers.map(it => it.form())
    == answers.filter(it => it.cell.verb != meaning and it.cell.subject != you).map(it => it.form())
  for format in Format.all { expect not contents(shared, format).is_empty() }
}

fn public_sentence(answer: Answer, secrets: Secrets) -> Answer {
  is_clear = [answer.typed, answer.form()].all(text => not has_secret(text, secrets))
  if answer.picks.is_empty() or is_clear { return answer }
  Answer { ..answer, typed: answer.form(), picks: [], omission: :withheld }
}

test "the list has a recheck in other words, even when its last question is withheld" {
  asked = Answer { ..said(at("walk"), "purini", is_unsure: true), question: "Rosa, I walk" }
  var notebook = notebook_with(["walk"], [asked])
  templates = "Rosa, \{person} \{verb}\nNow \{person} \{verb}"
  act(edit notebook, :edit_plan(:set_templates("present", templates)))

  before = contents(Shared(notebook), :agenda)
  act(edit notebook, :edit_cover(:is_speaker_private(true)))
  expect before.contains("[ ] Now I walk") and contents(Shared(notebook), :agenda) == before
}
