import test_tabs { BrowserTab, css, wait }
import ./keeping { FakeKeeping, Keeping }
import ./rules/cell { Cell }
import ./rules/example { in_a_sentence, regular }
import ./rules/samples { past_notebook }
import ./rules/starter
import ./steps {
  asking, begin, by_last_word, cells, download_all, end_session, in_session, open_notebook, quechua,
  saved, small_notebook, waiting,
}

with test_tabs, Keeping = FakeKeeping {}

// Returns the form that was asked for.
fn say(tab: BrowserTab, typed: Str) -> Cell {
  cell = waiting(tab)
  tab.paste("Answer", typed)
  tab.press("enter")
  cell
}

fn say_regular(tab: BrowserTab) -> Cell { say(tab, in_a_sentence(waiting(tab), false)) }

fn listed(tab: BrowserTab) -> List<Text> { tab.texts(css(".look-back h3")) }

// A box in the list, whose rows count from 1.
fn pick(row: Int, word: Str) -> Text {
  css(".look-back li:nth-child({row}) [aria-label='Pick {word}']")
}

fn slip(row: Int) -> Text { css(".look-back li:nth-child({row}) .row input") }

fn cell_text(tab: BrowserTab, cell: Cell) -> Text {
  plan = starter.quechua_plan()
  row = plan.pronouns.find_where(it => it.subject == cell.subject) else panic("it's in the plan")
  column = plan.tenses.find_where(it => it.name == cell.tense) else panic("it's in the plan")
  table = plan.verbs.find_where(it => it.meaning == cell.verb) else panic("it's in the plan")
  cells(tab)[table * 21 + row * 3 + column]
}

test "the list has the answers that were given, newest first, with their picks set off" {
  tab = in_session(quechua())
  expect not tab.is_visible("Look back")
  first = say_regular(tab)
  tab.click("Skip for today")
  tab.click("Speaker declines")
  tab.click("Only this form")
  fourth = say_regular(tab)
  expect tab.is_visible("Look back") and listed(tab).is_empty()

  tab.click("Look back")
  expect listed(tab) == [fourth.label(), first.label()]
  expect tab.texts(css(".given .form")) == [fourth, first].map(it => in_a_sentence(it, false))
  expect tab.texts(css(".given mark")) == [regular(fourth), regular(first)]
  expect tab.texts(css(".given .row")) == ["My typing slip", "My typing slip"]
  expect tab.count(css(".look-back :is(textarea, input:not([type=checkbox]))")) == 0
}

test "it has the latest eight, and none from an earlier session" {
  tab = in_session(quechua())
  given = List.filled_by(10, _ => say_regular(tab).label())
  eleventh = waiting(tab)
  tab.click("Look back")
  expect listed(tab) == given[2..].reversed()
  tab.click("Done")
  expect listed(tab).is_empty() and waiting(tab) == eleventh and tab.is_focused("Answer")

  end_session(tab)
  begin(tab)
  expect not tab.is_visible("Look back")
  only = say_regular(tab)
  tab.click("Look back")
  expect listed(tab) == [only.label()]
}

test "a form whose pick is put right isn't asked again" {
  set_time_limit(120s)
  tab = in_session(quechua())
  verb = regular(waiting(tab))
  first = say(tab, "{verb} qayna.")
  tab.click("Look back")
  expect tab.texts(css(".given mark")) == ["qayna"]
  tab.click(pick(1, verb))
  tab.click(pick(1, "qayna"))
  expect tab.texts(css(".given mark")) == [verb]
  tab.click("Done")

  var rest = List<Cell>()
  while asking(tab) is not none { rest.push(say_regular(tab)) }
  expect rest.size == 83 and not rest.has(first)
  end_session(tab)
  expect tab.is_visible("Nothing is left to ask.")
  expect cell_text(tab, first) == verb
  expect download_all(tab).columns(["form", "sentence"])[0] == "{verb}|{verb} qayna."
}

test "a slip is saved at once and stays listed, and the list is closed after a reload" {
  tab = in_session(quechua())
  first = say(tab, "qayna pruini")
  second = say_regular(tab)
  tab.click("Look back")
  tab.click(slip(2))
  expect saved(tab).record.answers.map(it => it.is_slip) == [true, false]
  expect listed(tab) == [second.label(), first.label()]
  expect tab.texts(css(".slip .form")) == ["qayna pruini"]

  if each(true, false) { tab.click("Done") }
  tab.reload()
  expect listed(tab).is_empty()
  tab.click("Look back")
  expect tab.is_checked(slip(2)) and not tab.is_checked(slip(1))
  tab.click("Done")

  end_session(tab)
  expect cell_text(tab, first) == "—"
  files = download_all(tab)
  expect files.columns(["typing slip", "sentence"])[0] == "yes|qayna pruini"
  expect files.agenda.contains("{first.label()}. Not yet answered.")
}

fn tab_to(tab: BrowserTab, target: Str) {
  for _ in 0..30 {
    if tab.is_focused(target) { return }
    tab.press("tab")
  }

  panic("Tab doesn't reach {target}")
}

test "it works by keyboard alone, and leaves all that's entered for the waiting question" {
  tab = in_session(quechua())
  first = say_regular(tab)
  _ = say_regular(tab)
  third = waiting(tab)
  tab.type("Answer", "takiq ñuqa karqani")
  tab.click("Pick takiq")
  tab.click("Unsure")
  tab.type("Note", "slowly")
  question = tab.texts(css("#question"))

  tab_to(tab, "Look back")
  tab.press("enter")
  tab_to(tab, pick(2, regular(first)))
  tab.press("space")
  tab.press("enter")
  expect tab.is_focused(pick(2, regular(first)))
  if each(true, false) { tab.press("escape") } else { tab.press_in("Done", "enter") }

  expect listed(tab).is_empty() and tab.is_focused("Answer")
  expect saved(tab).record.answers.map(it => it.picks.size) == [0, 1]
  expect tab.texts(css("#question")) == question and tab.value("Answer") == "takiq ñuqa karqani"
  expect ["Pick takiq", "Pick ñuqa", "Pick karqani"].map(it => tab.is_checked(it))
    == [true, false, true]
  expect tab.is_checked("Unsure") and tab.value("Note") == "slowly"
  tab.press("enter")
  kept = saved(tab).record.answers[2]
  expect (kept.cell, kept.form(), kept.note) == (third, "takiq karqani", "slowly")
    and kept.is_unsure
}

const long_sentence =
  "Qayna pʼunchaw ñuqanchik llapanchik hatun urqupatamanta mayukama purirqanchik kusisqalla."

test "on a phone's closing screen, a long sentence wraps, and its pick is moved by touch" {
  set_time_limit(120s)
  tab = in_session(quechua(), is_phone: true)
  for _ in 0..8 { _ = say_regular(tab) }
  tab.set_frame_rate(1)
  wait(30m + 1s)
  last = say(tab, long_sentence)
  tab.tap("Look back")
  expect tab.texts(css(".given .form"))[0] == long_sentence
  sentences = tab.bounding_boxes(css(".given .form"))
  expect sentences[1..].any(it => sentences[0].height > 2.0 * it.height)
  box = tab.bounding_box(css(".look-back"))
  expect box.x >= 0.0
    and box.x + box.width <= 390.0
    and box.y >= 0.0
    and box.y + box.height <= 800.0
  expect ["html", ".look-back", ".look-back ol"].all(it => not tab.overflows_horizontally(css(it)))

  tab.tap(pick(1, "purirqanchik"))
  tab.tap(pick(1, "kusisqalla"))
  tab.tap("Done")
  expect asking(tab) is none and tab.is_focused(css(".closing h1"))
  tab.tap("Finish the session")
  expect cell_text(tab, last) == "purirqanchik"
}

test "the list says when a change couldn't be saved" {
  tab = in_session(quechua())
  _ = say_regular(tab)
  tab.click("Look back")
  tab.set_storage_full(true)
  expect tab.count(css(".look-back [role=alert]")) == 0
  tab.click(slip(1))
  expect tab.texts(css(".look-back [role=alert]"))
    == ["Your latest changes aren’t saved on this device."]
}

test "closing the list saves nothing, unless it puts a question" {
  tab = on_closing_screen()
  tab.set_storage_full(true)
  tab.click("Done")
  tab.reload()
  expect tab.count(css("[role=alert]")) == 0 and tab.is_visible("Finish the session")
}

test "a recheck's earlier answer isn't shown, and the list doesn't give the recheck away" {
  is_slip = each(false, true)
  tab = in_session(quechua())
  tab.click("Unsure")
  doubted = say(tab, "qayna zaqʼa")
  tab.click("Look back")
  expect tab.screen().contains("zaqʼa")
  if is_slip { tab.click(slip(1)) }
  wording = tab.texts(css(".look-back > :not(ol)"))
  tab.click("Done")

  // Skipping brings the form back while its answer is still among the latest eight.
  others = List.filled_by(3, _ => say_regular(tab).label())
  while waiting(tab) != doubted { tab.click("Skip for today") }
  tab.click("Look back")
  expect listed(tab) == others.reversed() and not tab.screen().contains("zaq")
  expect tab.texts(css(".look-back > :not(ol)")) == wording
  tab.click("Done")

  _ = say_regular(tab)
  tab.click("Look back")
  expect listed(tab) == [doubted.label()] + others.reversed() + [doubted.label()]
}

// The six forms of walk and sing are answered, with time to spare, and the list is open.
fn on_closing_screen() -> BrowserTab {
  tab = in_session(by_last_word(past_notebook()))
  while asking(tab) is not none { _ = say_regular(tab) }
  tab.click("Look back")
  tab
}

test "a slip on the closing screen stays listed, and its form is asked once the list has gone" {
  way = each("Done", "escape", "reload")
  tab = on_closing_screen()
  rows = listed(tab)
  tab.click(slip(6))
  wait(2s)
  expect listed(tab) == rows and tab.is_checked(slip(6)) and saved(tab).record.prompt is none
  match way {
    "Done" => tab.click("Done")
    "escape" => tab.press("escape")
    else => tab.reload()
  }

  expect waiting(tab).label() == rows[5] and tab.is_focused("Answer")
}

test "changes on the closing screen that are taken back cost no question" {
  tab = on_closing_screen()
  before = saved(tab)
  for target in [pick(6, "qayna"), slip(5), pick(6, "qayna"), slip(5)] {
    tab.click(target)
    expect tab.count(css(".question")) == 0
  }

  tab.click("Done")
  expect saved(tab) == before and tab.is_focused(css(".closing h1"))
}

test "the clock runs on while the list is open, and no question is put once the time is up" {
  tab = on_closing_screen()
  tab.click(slip(6))
  wait(30m + 1s)
  expect listed(tab).size == 6
  tab.click("Done")
  expect tab.texts(css("[role=timer]")) == ["Time is up"] and asking(tab) is none
}

const boxes = ["[aria-label='Pick qayna']", ".word:last-child input", ".row label:last-child input"]

test "changes in the list have the same effect as under Tables" {
  // A step is one of the six answers, and one of its three boxes.
  steps = [(0, 0), (1, 1), (2, 2), (3, 0), (3, 1), (4, 2), (4, 0), (5, 2), (5, 2)]
  tab = on_closing_screen()
  before = saved(tab)
  for (answer, box) in steps {
    tab.click(css(".look-back li:nth-child({6 - answer}) {boxes[box]}"))
  }

  tab.click("Done")
  end_session(tab)
  by_list = saved(tab)
  expect by_list.record.answers.map(it => (it.picks, it.is_slip))
    == [([0, 1], false), ([], false), ([1], true), ([0], false), ([0, 1], true), ([1], false)]
  expect by_list.record.answers.map(it => it.typed) == before.record.answers.map(it => it.typed)
  tab.close()

  other = open_notebook(before)
  end_session(other)
  other.click("Tables")
  for (answer, box) in steps {
    cell = before.record.answers[answer].cell
    other.click(
      css("[aria-label='Forms of {cell.verb}'] tr:nth-child({cell.subject.person.digit}) .entry")
    )
    other.click(css(".given {boxes[box]}"))
    other.click("Done")
  }

  expect saved(other) == by_list
}

test "a slip counts in the session's tally, and not among its new forms or rechecks" {
  tab = in_session(small_notebook())
  _ = say(tab, "pruini")
  tab.click("Look back")
  tab.click(slip(1))
  tab.click("Done")
  while asking(tab) is not none { _ = say_regular(tab) }
  expect tab.texts(css(".tally")) == ["7 answers this session"]
  end_session(tab)
  expect tab.texts(css(".history small")) == ["6 new forms, 0 rechecks"]
}
