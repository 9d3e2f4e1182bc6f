// Fits the exported tables to a sheet of paper. The file has no script to measure them with, so
// widths are reckoned from the letters, generously, in tenths of an em.
import unicode

// These four follow report_style.stet. A laptop's page is this wide, and the type on paper is small
// enough for the same.
const sheet_width = 480

// A cell's two sides together.
const cell_padding = 10

// This is between the indent of a wrapped form and that of a bulleted one. The letters' generous
// widths make up the rest.
const form_indents = 18

// The longest word of a remark, such as "Confirmed", in its smaller type.
const remark_width = 55

// A word of up to this many letters is never broken, unless its marks make it wider than a column
// can be.
const most_whole_letters = 20
const widest_column = 360

// A longer word may break after this much.
const widest_run = 240

// Shares a verb's columns out among tables that each fit the sheet, by their positions. It's given
// the texts of each column, and the labels that every table has in a first column of its own.
pub fn split_to_fit(labels: [Text], columns: [List<Text>]) -> List<List<Int>> {
  widths = columns.map(texts => cell_padding + form_indents + max(remark_width, least_width(texts)))
  tables_for(widths, sheet_width - cell_padding - least_width(labels))
}

fn char_width(c: Char) -> Int {
  match c {
    'f' | 'i' | 'j' | 'l' | 'r' | 't' | 'I' | '.' | ',' | ':' | '-' | '\'' | '’' | 'ʼ' => 5
    'm' | 'w' | 'M' | 'W' => 12
    'a'..='z' | '0'..='9' => 7
    'A'..='Z' => 9
    else => if unicode.mark_category(c) == :nonspacing_mark { 0 } else { 12 }
  }
}

fn width_of(text: Str) -> Int { text.char_list().sum(char_width) }

// The stretches of a text that each stay on one line. They're its words, its spaces, and the parts
// of any word that's too long.
pub fn runs_of(text: Str) -> List<Text> {
  var runs = List<Text>(), word = ""
  for c in text.chars {
    if not c.is_space() {
      word.push_char(c)
      continue
    }

    runs.append(parts_of(replace(edit word, "")))
    runs.push("{c}")
  }

  runs + parts_of(word)
}

fn parts_of(word: Str) -> List<Text> {
  if word.is_empty() { return [] }

  // Unicode calls ʼ a letter, but it's an apostrophe, and the others don't count toward the limit.
  letters = word.char_list().count(c => unicode.is_letter(c) and c != 'ʼ')
  if letters <= most_whole_letters and width_of(word) <= widest_column { return [word] }

  var parts = List<Text>(), part = ""
  for letter in unicode.graphemes(word) {
    if width_of(part) + width_of(letter) > widest_run { parts.push(replace(edit part, "")) }
    part.add(letter)
  }

  parts + [part]
}

// How wide a column has to be for these texts, if they wrap wherever they may.
fn least_width(texts: [Text]) -> Int {
  texts.flat_map(text => runs_of(text)).map(run => width_of(run)).max() else 0
}

// Each table takes as many columns as it has room for, and at least one.
fn tables_for(widths: [Int], room: Int) -> List<List<Int>> {
  // Each column is in just one table, and they keep their order.
  claim result.flat_map(columns => columns) == range_list(0, widths.size)
  claim every columns in result { columns.size <= 1 or columns.sum(at => widths[at]) <= room }

  var tables = List<List<Int>>(), columns = List<Int>(), used = 0
  for at, width in widths {
    invariant tables.flat_map(it => it) + columns == range_list(0, at)
    invariant used == columns.sum(it => widths[it]) and (columns.size <= 1 or used <= room)

    if not columns.is_empty() and used + width > room {
      tables.push(replace(edit columns, []))
      used = 0
    }

    columns.push(at)
    used += width
  }

  tables.push(columns)
  tables
}
