// Reads the CSV files that auditors supply, and writes the ones that they get back.
import csv
import unicode
import ./money { Chf }

// A mistake in an input file. It never quotes a name, an address or an amount.
pub data Mistake { line: Int, message: Text }

// One row of a file, whose cells are found by their column's name.
pub type Row { reader: read csv.Reader }

pub fn Row.line(self) -> Int { @reader.line }

pub fn Row.mistake(self, message: Str) -> Mistake { Mistake { line: @line(), message } }

// The cell without the spaces around it. It's empty if the file has no such column.
pub fn Row.cell(self, column: Str) -> Text { unicode.trim(@reader.get(column) else "") }

pub fn Row.filled_cell(self, column: Str) -> Text {
  text = @cell(column)
  if text.is_empty() { fail @mistake("{column} is empty") }
  text
}

pub fn Row.amount(self, column: Str) -> Chf {
  money.parse(@cell(column))
    else fail @mistake("{column} has to be an amount such as 1234.50 or -1'234.50")
}

// Finds an id that may have been copied from one of our sheets, with the marks that a Writer adds.
// It's matched as the sheets write it, or else as it stands.
pub fn Row.find_id<V>(self, column: Str, known: Map<Text, V>) -> Text? {
  text = @cell(column)
  unmarked = csv.unescape_formula(text)
  if unmarked != text and known.has(unmarked) and as_word(unmarked) == text { return unmarked }
  if known.has(text) { text } else { none }
}

// What a Writer puts in a column of words for this text.
fn as_word(text: Str) -> Text {
  var out = csv.Writer.for_people(';', [:words])
  out.write_cell(text)
  rows = csv.rows(out.take_text(), ';') catch _ { panic("the writer's CSV is valid") }
  rows[0][0]
}

// Passes on each row after the header, which has to name all of `columns`. Rows whose cells are all
// empty are left out, since spreadsheets add them at the end.
//
// A cell that seems to have swallowed other rows is refused. If every row has one of `keywords` as
// a cell, pass them, and a cell that has none of them is then known to be sound.
pub fn each_row(file: [u8], columns: [Str], keywords: [Str], handle: fn(Row) fails Mistake)
    fails Mistake {
  text = file.utf8() else fail not_utf8(file)
  separator = separator_of(text, columns)
  {
    var reader = csv.named_reader(text, separator)
    refuse_swallowed_rows(reader.names, reader.line, separator, keywords)
    reader.rename_columns(column_name)
    for column in columns {
      if not reader.names.any(name => name == column) {
        fail Mistake { line: reader.line, message: "there's no column named {column}" }
      }
    }

    while reader.next() {
      refuse_swallowed_rows(reader.row, reader.line, separator, keywords)
      if reader.row.any(cell => not cell.is_blank()) { handle(Row { reader }) }
    }
  } catch csv.ParseError(e) {
    fail Mistake { line: e.line, message: "{e.kind.message()}" }
  }
}

// Stray quotes in the same column of two rows make one cell of all that's between them, and the
// file is still valid CSV. The row then starts with one client or category, and ends with another.
fn refuse_swallowed_rows(cells: [Text], line: Int, separator: csv.Separator, keywords: [Str]) {
  for column, cell in cells {
    if spans_rows(cell, separator, cells_before: column, cells_after: cells.size - 1 - column)
        and (keywords.is_empty() or has_keyword(cell, separator, keywords)) {
      fail Mistake {
        line,
        message: "a cell seems to contain other rows, so look for a stray quote, "
          + "or join the cell's lines",
      }
    }
  }
}

// Whether a cell has a line break with enough separators before it to finish the cell's own row,
// and enough after it to begin another.
fn spans_rows(cell: Str, separator: csv.Separator, cells_before: Int, cells_after: Int) -> Bool {
  total = cell.bytes.count(byte => byte == separator)
  var passed = 0
  for byte in cell.bytes {
    if byte == separator { passed += 1 }
    if byte == '\n' and passed >= cells_after and total - passed >= cells_before { return true }
  }

  false
}

fn has_keyword(cell: Str, separator: csv.Separator, keywords: [Str]) -> Bool {
  cell.lines().any(line => line.split(separator).any(piece => keywords.has(unicode.trim(piece))))
}

fn column_name(heading: Str) -> Text { unicode.trim(heading).lower_ascii() }

// Goes by the header alone, since commas in an address of several lines mislead a guess from the
// rows.
fn separator_of(text: Str, columns: [Str]) -> csv.Separator {
  if header_fit(text, ';', columns) > header_fit(text, ',', columns) { ';' } else { ',' }
}

// How many of `columns` the header names if it's read with this separator, and how many it has in
// all.
fn header_fit(text: Str, separator: csv.Separator, columns: [Str]) -> (Int, Int) {
  var reader = csv.reader(text, separator)
  _ = reader.next() catch csv.ParseError(_) { return (0, 0) }
  names = reader.row.map(heading => column_name(heading))
  (columns.count(column => names.any(name => name == column)), names.size)
}

fn not_utf8(file: [u8]) -> Mistake {
  var line = 1
  for text in file.split('\n') {
    if text.utf8() is none { break }
    line += 1
  }

  Mistake { line, message: "this isn't UTF-8, so save the file as CSV UTF-8" }
}

// Writes a sheet that opens in a Swiss spreadsheet: UTF-8 with a byte-order mark, and semicolons.
pub type Writer { out: csv.Writer, blanks: List<Text> }

// The columns of `words` come first. A cell in one of them gets a ' in front if a spreadsheet would
// turn it into a number, as it would 007. So does a cell in any column that could run as a formula.
// The columns of `blanks` come last, and are left empty for the auditors.
pub fn Writer.new(words: [Text], figures: [Text], blanks: [Text] = []) -> Writer {
  var out = csv.Writer.for_people(';', List.filled(words.size, csv.ColumnFormat.words))
  out.write_row(words + figures + blanks)
  Writer { out, blanks: blanks.map(_ => "") }
}

pub fn Writer.add_row(edit self, cells: [Text]) { @out.write_row(cells + @blanks) }

pub fn Writer.finish(edit self) -> Text { "\u{feff}{@out.take_text()}" }
