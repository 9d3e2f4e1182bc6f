import test_tabs
import ./rules/notebook { Notebook }
import ./rules/samples { at, me, past_notebook, said, you }
import ./steps { download_all, open_notebook }

with test_tabs

fn with_name_in_note() -> Notebook {
  var notebook = past_notebook([
    said(at("sing", me, "past"), "takirqani", note: "ROSA laughed"),
    said(at("sing", you, "past"), "takirqanki", note: "said prosaically"),
  ])
  notebook.edit_cover(:is_speaker_private(true))
  notebook
}

test "a private name in a note is in no file, and the answer's form still is" {
  files = download_all(open_notebook(with_name_in_note()))
  expect files.contains("takirqani")
    and not files.contains("ROSA")
    and not files.contains("laughed")
}
