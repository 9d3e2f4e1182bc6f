import ./report_style { style }

expect runs_of(" puri-rqa-ni\u{a0}kan") == [" ", "puri-rqa-ni", "\u{a0}", "kan"]
expect runs_of("Щ-".repeat(20)).size == 1
expect runs_of("llamkʼachkarqankichikmanchu").size == 1
expect runs_of("Ш\u{301}".repeat(21)) == ["Ш\u{301}".repeat(20), "Ш\u{301}"]
expect runs_of("-".repeat(100)).size == 3
expect tables_for([5, 5, 1, 20, 3], 10) == [[0, 1], [2], [3], [4]]

test "a text's runs add up to it" (words: List<Text>, times: u8) {
  text = words.join(" ").repeat(times % 8)
  expect runs_of(text).join("") == text
}

test "the style still has the sizes that the widths are reckoned from" {
  for rule in [
    "max-width: {sheet_width / 10}rem",
    "padding: .3em .{cell_padding / 2}em",
    "padding-inline-start: 1.4em",
    "padding-inline-start: 2.3em",
    "small \{ font: 12px",
    "table \{ font-size: 13px }",
  ] {
    expect style.text().contains(rule)
  }
}
