// Reads the CSV files that auditors supply, and writes the ones that they get back.
import csv
import unicode

// A mistake in an input file. It never quotes a name, an address or an amount.
pub data Mistake { line: Int, message: Text }

// One row of a file, whose cells are found by their column's name.
pub type Row { reader: read csv.Reader, separator: csv.Separator }

pub fn Row.line(self) -> Int { @reader.line }

pub fn Row.mistake(self, message: Str) -> Mistake { Mistake { line: @line(), message } }

// The cell without the spaces around it. It's empty if the file has no such column.
pub fn Row.cell(self, column: Str) -> Text { unicode.trim(@reader.get(column) else "") }

pub fn Row.filled_cell(self, column: Str) -> Text {
  text = @cell(column)
  if text.is_empty() { fail @mistake("{column} is empty") }
  text
}

// Whether a cell seems to run from the rest of its own row into the same column of a later one. A
// stray quote in each of the two does that, and the file is still valid CSV.
pub fn Row.has_swallowed_rows(self) -> Bool {
  for column, cell in @reader.row {
    (first_line, some(rest)) = cell.cut('\n') else continue
    last_line = rest.cut_last('\n').1 else rest
    ends_own_row =
      column + first_line.bytes.count(byte => byte == @separator) >= @reader.row.size - 1
    begins_another = last_line.bytes.count(byte => byte == @separator) >= column
    if ends_own_row and begins_another { return true }
  }

  false
}

// Passes on each row after the header, which has to name all of `columns`. Rows whose cells are all
// empty are left out, since spreadsheets add them at the end.
pub fn each_row(file: [u8], columns: [Str], handle: fn(Row) fails Mistake) fails Mistake {
  text = file.utf8() else fail not_utf8(file)
  separator = separator_of(text)
  {
    var reader = csv.named_reader(text, separator)
    reader.rename_columns(name => unicode.trim(name).lower_ascii())
    for column in columns {
      if not reader.names.any(name => name == column) {
        fail Mistake { line: 1, message: "there's no column named {column}" }
      }
    }

    while reader.next() {
      if reader.row.any(cell => not cell.is_blank()) { handle(Row { reader, separator }) }
    }
  } catch csv.ParseError(e) {
    fail Mistake { line: e.line, message: "{e.kind.message()}" }
  }
}

// Goes by the header alone, since commas in an address of several lines mislead a guess from the
// rows.
fn separator_of(text: Str) -> csv.Separator {
  (header, _) = text.trim_start().cut('\n')
  if header.count(";") > header.count(",") { ';' } else { ',' }
}

fn not_utf8(file: [u8]) -> Mistake {
  var line = 1
  for text in file.split('\n') {
    if text.utf8() is none { break }
    line += 1
  }

  Mistake { line, message: "this isn't UTF-8, so save the file as CSV UTF-8" }
}

// Writes a sheet that opens in a Swiss spreadsheet: UTF-8 with a byte-order mark, and semicolons.
pub type Writer { out: csv.Writer, blanks: List<Text> }

// The columns of `words` come first. A cell in one of them gets a ' in front if a spreadsheet would
// turn it into a number, as it would 007. So does a cell in any column that could run as a formula.
// The columns of `blanks` come last, and are left empty for the auditors.
pub fn Writer.new(words: [Text], figures: [Text], blanks: [Text] = []) -> Writer {
  var out = csv.Writer.for_people(';', List.filled(words.size, csv.ColumnFormat.words))
  out.write_row(words + figures + blanks)
  Writer { out, blanks: blanks.map(_ => "") }
}

pub fn Writer.add_row(edit self, cells: [Text]) { @out.write_row(cells + @blanks) }

pub fn Writer.finish(edit self) -> Text { "\u{feff}{@out.take_text()}" }
