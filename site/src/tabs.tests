import random
import test_tabs { BrowserTab, css, open_tab }
import ./keeping { FakeKeeping, Keeping }
import ./rules/samples { at, me, notebook_with, past_notebook, said }
import ./steps { answer, asking, begin, download_all, in_session, open_notebook, saved, waiting }

with test_tabs, Keeping = FakeKeeping {}

// That's all that a waiting tab shows, so it has no question, table or download.
fn is_waiting(tab: BrowserTab) -> Bool {
  tab.screen().lines()[1..] == [
    "The guide is open in another tab.",
    "Close that one, and this tab will carry on from what was last saved.",
  ]
}

test "a second tab waits, and carries on the session once the first is closed" {
  first = in_session(past_notebook())
  first.type("Answer", "puri")
  second = open_tab(first.address())
  expect is_waiting(second) and first.value("Answer") == "puri"

  answer(first, "purirqani")
  question = waiting(first)
  first.close()
  for _ in 0..2 {
    expect second.texts(css(".tally")) == ["1 answer this session"] and asking(second) == question
    second.reload()
  }
}

test "a second tab can't export the older copy while a private mark isn't saved" {
  first = open_notebook(past_notebook([said(at("walk", me, "past"), "purirqani")]), "tables")
  first.set_storage_full(true)
  first.click("Private verb: walk")
  expect first.has_text(css("[role=alert]"), "aren’t saved")
  second = open_tab("/?notebook=test&view=export")
  expect is_waiting(second)

  first.set_storage_full(false)
  first.click("Try again")
  first.close()
  files = download_all(second)
  expect files.contains("sing") and not files.contains("walk") and not files.contains("purirqani")
  second.click("Tables")
  expect second.is_checked("Private verb: walk")
}

test "trying a failed save again doesn't undo a private mark that was made meanwhile" {
  first = open_notebook(past_notebook([said(at("walk", me, "past"), "purirqani")]), "tables")
  second = open_tab(first.address())
  first.set_storage_full(true)
  first.click("Private verb: sing")
  first.set_storage_full(false)

  // She makes the mark in the second tab, if that lets her.
  marking = if second.is_visible("Private verb: walk") { second } else { first }
  marking.click("Private verb: walk")
  if first.is_visible("Try again") { first.click("Try again") }
  expect not download_all(first).contains("purirqani")
}

type Step = open | close | reload | answer | mark | decline | try_again

fn take_step(edit tabs: List<BrowserTab>, position: Int, step: Step, is_full: Bool) {
  tab = copy tabs[position]
  tab.set_storage_full(is_full)
  match step {
    :open => if tabs.size < 3 { tabs.push(open_tab(tab.address())) }
    :close => if tabs.size > 1 { tabs.remove(position).close() }
    :reload => tab.reload()
    :answer => if asking(tab) is not none { answer(tab, "a") }
    :mark => if asking(tab) is not none and not tab.is_checked("Private") { tab.click("Private") }
    :decline => if asking(tab) is not none {
      tab.click("Speaker declines")
      tab.click("Only this form")
    }
    :try_again => if tab.is_visible("Try again") { tab.click("Try again") }
  }
}

test "whatever three tabs do, no answer, refusal or private mark that was saved is undone" {
  set_time_limit(120s)
  var chance = random.new(each(1..=4))
  var tabs: List<BrowserTab> = [open_notebook(notebook_with(["walk", "sing", "work", "speak"], []))]
  begin(tabs[0])
  tabs.push(open_tab(tabs[0].address()))
  for _ in 0..30 {
    was = saved(tabs[0]).record
    (position, step) = (chance.below(tabs.size), Step.all[chance.below(Step.all.size)])
    take_step(edit tabs, position, step, chance.below(3) == 0)

    expect tabs.count(tab => not is_waiting(tab)) == 1
    now = saved(tabs[0]).record
    expect was.answers.all(it => now.answers.has(it))
    expect was.declined.all(it => now.declined.has(it))
    expect was.private.all(it => now.private.has(it))
  }
}

test "a reload, or a tab that takes over, shows the same question and no tables" {
  tab = in_session(notebook_with(["walk", "sing"], []))
  question = asking(tab)
  tab.reload()
  expect asking(tab) == question

  other = open_tab("/?notebook=test&view=tables")
  answer(tab, "purini")
  next = asking(tab)
  tab.close()
  expect asking(other) == next and other.value("Answer") == ""
  answer(other, "takin")
  expect saved(other).record.answers.map(it => it.typed) == ["purini", "takin"]
}
