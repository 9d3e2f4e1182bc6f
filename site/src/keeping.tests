import test_tabs { BrowserTab, css, open_tab, wait }
import ./rules/samples { past_notebook }
import ./steps { answer, answer_the_rest, begin, end_session, in_session }

// Every page test has one, since the simulated browser can't be asked.
pub data FakeKeeping { will_agree: Bool = false, has_agreed: Bool = false }

pub FakeKeeping is Keeping {
  fn earlier_answer(self) -> Keeping.earlier_answer {
    if @has_agreed { :agreed } else { :not_agreed }
  }

  fn ask(edit self) -> Keeping.ask {
    @has_agreed = @will_agree
    if @has_agreed { :agreed } else { :not_agreed }
  }
}

fn is_warning(tab: BrowserTab) -> Bool { tab.count(css(".alert"), showing: "may be cleared") > 0 }

fn expect_one_request_a_visit(will_agree: Bool) {
  tab = open_tab("/")
  expect Keeping.ask.calls.is_empty() and not is_warning(tab)

  tab.click("Try the Quechua example")
  expect Keeping.ask.calls.size == 1
  begin(tab)
  answer(tab, "purini")
  end_session(tab)
  tab.click("← All notebooks")
  expect Keeping.ask.calls.size == 1 and is_warning(tab) == not will_agree

  tab.reload()
  expect Keeping.ask.calls.size == if will_agree { 1 } else { 2 }
  expect is_warning(tab) == not will_agree
}

test "the list warns if the browser refuses" with test_tabs, Keeping = FakeKeeping {} {
  expect_one_request_a_visit(false)
}

test "there's no warning once it agrees"
    with test_tabs, Keeping = FakeKeeping { will_agree: true } {
  expect_one_request_a_visit(true)
}

test "after a reload, the browser isn't asked until the session is off the screen"
    with test_tabs, Keeping = FakeKeeping {} {
  tab = in_session(past_notebook())
  before = Keeping.ask.calls.size
  tab.reload()
  wait(1m)
  expect answer_the_rest(tab).size == 6 and Keeping.ask.calls.size == before
  end_session(tab)
  expect Keeping.ask.calls.size == before + 1
}
