fn read_names(file: [u8]) -> List<Text> {
  var names = List<Text>()
  each_row(file, ["id", "name"], [], row => names.push("{row.line()}: {row.filled_cell("name")}"))
  names
}

test "columns are found by name, between commas or semicolons" {
  expect read_names("id,name\n1,Ann\n2,\"Bo, Jr\"\n") == ["2: Ann", "3: Bo, Jr"]
  expect read_names("\u{feff}Name ;extra;ID\r\n Zoë\u{a0};a,b;1\r\n;;\r\n") == ["2: Zoë"]
  expect read_names("id,name\n").is_empty()
}

test "commas in an address don't hide the semicolons" {
  expect read_names("id;name;address\n1;\"Muster, A\";\"a, b\nc, d\ne, f\ng, h\"\n")
    == ["2: Muster, A"]
}

test "the header is found after a blank line, and whatever its names contain" {
  expect read_names("\u{feff}\r\nid;name\r\n1;Ann\r\n") == ["3: Ann"]
  expect read_names("\"Booking\ncentre\";id;name\nZH;1;Ann\n") == ["3: Ann"]
  expect read_names("id;name;\"Street, number, town, country\"\n1;Ann;Bern\n") == ["2: Ann"]
  expect read_names("\n\nid,nom\n") fails Mistake { line: 3, .. }
}

type HeadingPiece = word | comma | semicolon | quote
type HeadingLine = List<HeadingPiece> where it.size <= 6
type BlankLines = Int where 0 <= it <= 2

table text_of(piece: HeadingPiece) -> Str {
  :word      => "town"
  :comma     => ","
  :semicolon => ";"
  :quote     => "\""
}

test "any sound header is read, and a column that it lacks is put on its line" (
  pieces: HeadingLine,
  blank_lines: BlankLines,
) {
  separator: csv.Separator = each(',', ';')
  lead = each("", "\u{feff}") + "\r\n".repeat(blank_lines)
  first_line = each("", "other\n")
  heading = first_line + pieces.map(piece => Text(text_of(piece))).join("")
  var out = csv.Writer.for_programs(separator)
  out.write_row([heading, "id", "name"])
  out.write_row(["", "1", "Ann"])
  file = lead + out.take_text()
  expect read_names(file) == ["{blank_lines + first_line.count("\n") + 2}: Ann"]
  expect read_names(file.replace("name", "nom")) fails Mistake { line, message }
    and line == blank_lines + 1
    and message == "there's no column named name"
}

test "a mistake comes with its line" {
  expect read_names("") fails Mistake { line: 1, message: "there's no column named id" }
  expect read_names("id,nom\n") fails Mistake { line: 1, message: "there's no column named name" }
  expect read_names("id,name\n1,\"a\nb\"\n2, \n") fails Mistake {
    line: 4,
    message: "name is empty",
  }

  expect read_names("id,name\n1,Ann\n2\n") fails Mistake { line: 3, .. }
  expect read_names("id,name\n1,Ann,x\n") fails Mistake { line: 2, .. }
  expect read_names("id,name,Name\n") fails Mistake { line: 1, .. }
  expect read_names(concat(["id,name\n1,Z", [0xfc], "rich\n"])) fails Mistake { line: 2, .. }
}

test "a spreadsheet won't run or change what's written" {
  var out = Writer.new(words: ["id", "name"], figures: ["value"])
  out.add_row(["007", "=1+1", "-5.00"])
  expect out.finish().replace("\"", "") == "\u{feff}id;name;value\r\n'007;'=1+1;-5.00\r\n"
}
