import json
import test_tabs { BrowserTab, css, open_tab }
import ./keeping { FakeKeeping, Keeping }
import ./rules/samples { made_up, notebook_with }
import ./steps { answer, asking, begin, in_session, open_file, open_notebook, saved }

with test_tabs, Keeping = FakeKeeping {}

fn is_warning(tab: BrowserTab) -> Bool { tab.count(css("[role=alert]"), showing: "saved") > 0 }

test "the page goes on saying that it can't save, for as long as it can't" {
  // Trying again has to save the notebook that needs it, among others.
  other = open_tab("/")
  other.click("Try the Quechua example")
  other.close()

  tab = in_session(notebook_with(["walk"], []))
  tab.set_storage_full(true)
  answer(tab, "purini")
  expect is_warning(tab)
  tab.click("Try again")
  answer(tab, "purinki")
  expect is_warning(tab)

  tab.set_storage_full(false)
  tab.click("Try again")
  expect not is_warning(tab)
  expect saved(tab).record.answers.map(it => it.typed) == ["purini", "purinki"]
}

type Step = fill_device | free_device | answer | wave_away | change_screen

test "on every screen, the page warns just when the device lacks an answer" (steps: [Step; 8]) {
  tab = open_notebook(notebook_with(["walk", "sing"], []))

  // Back then leads to the first screen without a reload.
  tab.click("← All notebooks")
  tab.click("Quechua with Rosa")
  begin(tab)
  var given = 0
  for step in steps {
    match step {
      :fill_device => tab.set_storage_full(true)
      :free_device => tab.set_storage_full(false)
      :answer => if asking(tab) is some(cell) {
        answer(tab, made_up(cell))
        given += 1
      }
      :wave_away => if tab.count(css("[role=alert] button")) > 0 {
        tab.click(css("[role=alert] button"))
      }
      :change_screen => if asking(tab) is none {
        tab.click("Quechua with Rosa")
      } else {
        tab.back()
      }
    }

    expect is_warning(tab) == (saved(tab).record.answers.size < given)
  }
}

const unreadable = `{"from":"a later version"}`

test "trying the example doesn't write over one that this version can't read" {
  tab = open_tab("/")
  tab.store_file("notebooks/example", unreadable.bytes)
  tab.reload()
  tab.click("Try the Quechua example")
  expect tab.stored_file("notebooks/example")?.text() == unreadable
}

test "no way of adding a notebook changes one that's stored, readable or not" {
  readable = json.encode(notebook_with(["walk"], []))
  stored = each(readable[..], unreadable)
  way = each("start", "file", "example")
  keys = ["notebooks/example", "notebooks/test"]
  tab = open_tab("/")
  for key in keys { tab.store_file(key, stored.bytes) }
  tab.reload()
  match way {
    "start" => {
      tab.click("Start a notebook")
      tab.type("Language", "Quechua")
      tab.click("Create")
    }
    "file" => open_file(tab, readable.bytes)
    else => tab.click("Try the Quechua example")
  }

  expect tab.address().contains("notebook=")
  for key in keys { expect tab.stored_file(key)?.text() == stored }
}

test "an answer that can't be saved is reported" {
  tab = in_session(notebook_with(["walk", "sing"], []))
  tab.set_storage_full(true)
  answer(tab, "purini")
  expect tab.texts(css("[role=alert]")) == [
    "Your latest changes aren’t saved on this device. Keep this tab open, and use no other. Make room and try again, or download the notebook file under Export. Try again",
  ]
}
