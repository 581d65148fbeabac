import random
import ./fixtures { clients_of, holding }
import ./sheet { Mistake }

fn plans(rows: Str) -> Map<Text, Plan> {
  read_plans("category,interval,negative_interval,zero_every\n{rows}")
}

fn holdings(rows: Str) -> List<Holding> {
  read_holdings(
    "client_id,holding_id,category,description,value_chf\n{rows}",
    plans("cash,1,,1"),
    clients_of([]),
  )
}

test "a plan is read" {
  found = plans("cash,50'000,,none\nbonds,100,0.01,5\n")
  expect found.get("cash") == Plan { interval: 50_000, negative_interval: 50_000, zero_every: none }
  expect found.get("bonds") == Plan { interval: 100, negative_interval: 0.01, zero_every: 5 }
}

test "a plan that can't be followed is refused" {
  row = each(
    "a,0,,1",
    "a,-5,,1",
    "a,,,1",
    "a,5,0,1",
    "a,5,5.01,1",
    "a,5,,0",
    "a,5,,",
    "a,5,,1.5",
    ",5,,1",
    "cash,5,,1",
  )
  expect plans("cash,5,,1\n{row}") fails Mistake { line: 3, .. }
}

fn clients(rows: Str) -> Map<Text, Client> {
  read_clients("client_id,name,address,language,mail,note\n{rows}")
}

test "mailing instructions are read" {
  found =
    clients("ann,Ann Roth,\"Seeweg 1 \r\n\r\n8001 Zürich\",DE,send,\nbo,Bo,,,no_mail,Ask Mr Frei")
  expect found.get("ann") == Client {
    name: "Ann Roth",
    address: ["Seeweg 1", "8001 Zürich"],
    language: :de,
    mail: :send,
    note: "",
    line: 2,
  }

  expect found.get("bo") == Client {
    name: "Bo",
    address: [],
    language: :en,
    mail: :no_mail,
    note: "Ask Mr Frei",
    line: 5,
  }
}

test "unclear mailing instructions are refused" {
  row = each(
    "bo,Bo,Bern,de,,",
    "bo,Bo,Bern,de,no,",
    "bo,Bo, ,de,send,",
    "bo,,Bern,de,send,",
    "bo,Bo,Bern,es,send,",
    "ann,Ann,Bern,de,send,",
  )
  expect clients("ann,Ann,Bern,de,no_mail,\n{row}") fails Mistake { line: 3, .. }
}

test "holdings are read, and two clients may use one holding id" {
  expect holdings("ann,H1,cash,Account,-1'000.5\nbo,H1,cash,Account,0\n").map(held => held.value)
    == [-1000.50, 0]
  file = "client_id,holding_id,category,description,quantity,value_chf\nann,H1,cash,Account,USD 9,8"
  expect read_holdings(file, plans("cash,1,,1"), clients_of([])) == [
    Holding {
      client_id: "ann",
      id: "H1",
      category: "cash",
      description: "Account",
      quantity: "USD 9",
      value: 8,
    },
  ]
}

test "a holding that would spoil the draw is refused" {
  (row, message) = each(
    ("ann,H1 ,cash,Again,2", "line 2 has the same client_id and holding_id"),
    ("ann,H2,Cash,Account,2", "the plan has no category Cash"),
    ("dee,H2,cash,Account,2", "this client has no mailing instructions"),
    (",H2,cash,Account,2", "client_id is empty"),
    ("ann,H2,cash,Account,", "value_chf has to be an amount such as 1234.50 or -1'234.50"),
    ("ann,H2,cash,Account,92233720368547758.07", "the values up to here are too large to add up"),
    ("ann,H2,cash,Account,-92233720368547758.08", "the values up to here are too large to add up"),
  )
  expect holdings("ann,H1,cash,Account,-0.01\n{row}") fails Mistake { line: 3, message: said }
    and said == message
}

const stray_quote =
  "a cell seems to contain other rows, so look for a stray quote, or join the cell's lines"

test "stray quotes can't put one client's rows inside another's holding" {
  separator = each(",", ";")
  between = each("", "cy,C1,cash,Loan,-900\n")
  (opening, closing) = each(
    (`ann,A1,cash,"Gold,5`, `bo,B1,cash,Bar 12",7`),
    (`ann,A1,cash,",5`, `bo,B1,cash,",7`),
    (`ann,"A1,cash,Gold,5`, `bo,B1",cash,Bar,7`),
  )
  file = "client_id,holding_id,category,description,value_chf\n{opening}\n{between}{closing}\n"
  expect read_holdings(
    file.replace(",", separator),
    plans("cash,1,,1"),
    clients_of([]),
  ) fails Mistake { line: 2, message: said } and said == stray_quote
}

test "stray quotes can't give a no-mail client the next client's instructions" {
  expect clients("ann,Ann,\"Bern,de,no_mail,Ask Mr Frei\nbo,Bo,Genf\",fr,send,") fails Mistake {
    line: 2,
    message: said,
  } and said == stray_quote
}

test "stray quotes can't hide rows between two descriptions of several lines" {
  expect holdings("ann,A1,cash,\"Gold\nVault 2,500\nbo,B1,cash,Bar\nVault 3\",700") fails Mistake {
    line: 2,
    message: said,
  } and said == stray_quote
}

test "stray quotes can't hide holdings in the header" {
  file = "client_id,holding_id,category,description,value_chf,\"quantity\nbo,B1,cash,Bar,9000,12\""
  expect read_holdings(file, plans("cash,1,,1"), clients_of([])) fails Mistake {
    line: 1,
    message: said,
  } and said == stray_quote
}

test "stray quotes can't give a category another's interval" {
  file = "category,remark,interval,negative_interval,zero_every\ncash,\"x,100,,1\ngold,y\",9000,,1"
  expect read_plans(file) fails Mistake { line: 2, message: said } and said == stray_quote
}

test "a description may have commas and several lines" {
  description = each("a, b, c, d, e, f", "Gold, 1 kg\nVault 2, Zürich, CH", "Gold\na, b, c, d, e")
  expect holdings("ann,A1,cash,\"{description}\",5").map(held => held.description) == [description]
}

test "an address may have as many lines and commas as two rows" {
  address: List<Text> = ["c/o Roth, Frei, Keller, Moret, LLP", "2, Mill Lane, Send, Woking"]
  expect clients("ann,Ann,\"{address.join("\n")}\",en,send,")["ann"].address == address
}

test "the largest total that's accepted can be drawn from" {
  largest = holdings("ann,H1,cash,A,0.07\nann,H2,cash,B,92233720368547758\n")
  walks = sample.draw(largest, plans("cash,0.01,,1"), "seed")
  expect walks[0].lines.sum(line => line.hits) == Int.max_value()
}

type Input = holdings | mailing | plan
type Prose = word | commas | semicolons | two_lines | three_lines

// One of the three files as a bank might export it. The seed gives the order of its columns.
data Export { input: Input, has_semicolons: Bool, order_seed: u8, prose: [Prose; 3] }

fn Export.separator(self) -> Str {
  if @has_semicolons { ";" } else { "," }
}

table text_of(prose: Prose) -> Str {
  :word        => "Bern"
  :commas      => "a, b, c, d, e, f, g, h"
  :semicolons  => "a; b; c; d; e; f; g; h"
  :two_lines   => "Weg 1\nBern"
  :three_lines => "Weg 1, links\nPostfach\nBern; CH"
}

// A header and three rows. Nothing reads the column of remarks.
fn Export.rows(self) -> List<List<Text>> {
  texts = @prose.map(prose => Text(text_of(prose)))
  (first, second, third) = (texts[0], texts[1], texts[2])
  rows: List<List<Text>> = match @input {
    :holdings => [
      ["client_id", "holding_id", "category", "description", "quantity", "value_chf", "remark"],
      ["ann", "A1", "cash", first, second, "5", third],
      ["bo", "B1", "cash", second, third, "-7.5", first],
      ["cy", "C1", "cash", third, first, "0", second],
    ]
    :mailing => [
      ["client_id", "name", "address", "language", "mail", "note", "remark"],
      ["ann", "Ann", first, "de", "no_mail", second, third],
      ["bo", "Bo", second, "fr", "send", third, first],
      ["cy", "Cy", third, "it", "no_mail", first, second],
    ]
    :plan => [
      ["category", "interval", "negative_interval", "zero_every", "remark"],
      ["bonds", "100", "10", "1", first],
      ["cash", "200", "20", "2", second],
      ["gold", "300", "30", "3", third],
    ]
  }

  var order = List.filled_by(rows[0].size, column => column), rng = random.new(@order_seed)
  rng.shuffle(edit order)
  rows.map(row => order.map(column => row[column]))
}

fn Export.join(self, rows: [List<Text>]) -> Text {
  rows.map(row => row.join(@separator())).join("\r\n")
}

// Reads a file of this kind, and returns how many rows it found.
fn Export.count_rows(self, file: Str) -> Int {
  match @input {
    :holdings => read_holdings(file, plans("cash,1,,1"), clients_of([])).size
    :mailing => read_clients(file).size
    :plan => read_plans(file).size
  }
}

fn quoted(rows: [List<Text>]) -> List<List<Text>> { rows.map(row => row.map(cell => "\"{cell}\"")) }

test "every row of a sound file is read" (export: Export) {
  expect export.count_rows(export.join(quoted(export.rows()))) == 3
}

test "a file is refused wherever two stray quotes join its rows" (export: Export) {
  rows = export.rows()
  (from, to) = each((0, 1), (0, 2), (0, 3), (1, 2), (1, 3), (2, 3))
  for stray in 0..rows[0].size {
    var written = quoted(rows)
    for line in from..=to {
      for column, cell in rows[line] {
        place = (line, column)
        if (from, stray) <= place and place <= (to, stray) { written[line][column] = cell }
      }
    }

    written[from][stray] = "\"{rows[from][stray]}"
    written[to][stray] = "{rows[to][stray]}\""
    expect export.count_rows(export.join(written)) fails Mistake { .. }
  }
}

// The holdings of CHF 100 or more are selected, and those of zero value aren't.
fn replies_to(held: [Holding], file: Str) -> List<Chf?> {
  walks = sample.draw(held, plans("cash,100,,none"), "seed")
  instructions = Map.of(held, one => (one.client_id, clients_of([])["ann"]))
  answers = read_replies(file, walks, Mailing.new(walks.flat_map(walk => walk.lines), instructions))
  held.map(one => answers.confirmed(one))
}

const replies_header = "client_id,holding_id,value_chf,confirmed_chf\n"

fn replies_of_ann_and_bo(rows: Str) -> List<Chf?> {
  held = [
    holding("ann", "A", 1000),
    holding("ann", "B", 0),
    holding("bo", "A", -200),
    holding("cy", "C", 0),
  ]
  replies_to(held, replies_header + rows)
}

test "replies are read in any order, for any holding of a selected client" {
  expect replies_of_ann_and_bo("bo,A,-200.0,0\nann,B,0,-5\n ann , A ,1'000,1'000.5")
    == [some(1000.50), some(-5), some(0), none]
  expect replies_of_ann_and_bo("ann,A,1000, \nann,B,0,\n,,,") == [none, none, none, none]
}

test "a reply that doesn't fit the draw is refused, even if it confirms nothing" {
  confirmed = each("", "7")
  (row, message) = each(
    ("dee,A,1000", "the holdings have no such client_id"),
    (",A,1000", "the holdings have no such client_id"),
    ("ann,C,0", "this client has no such holding_id"),
    ("ann,'A,1000", "this client has no such holding_id"),
    ("cy,C,0", "this client wasn't selected"),
    ("bo,A,-200", "line 2 is for the same holding"),
    ("ann,A,1000.01", "value_chf isn't this holding's value"),
    ("ann,A,-200", "value_chf isn't this holding's value"),
    ("ann,B,", "value_chf has to be an amount such as 1234.50 or -1'234.50"),
  )
  expect replies_of_ann_and_bo("bo,A,-200,\n{row},{confirmed}") fails Mistake {
    line: 3,
    message: said,
  } and said == message
}

test "a confirmed amount has to be an amount, and its column has to be there" {
  amount = each("yes", "1E3", "999.999", "92233720368547758.08")
  expect replies_of_ann_and_bo("ann,A,1000,{amount}") fails Mistake {
    line: 2,
    message: "confirmed_chf has to be an amount such as 1234.50 or -1'234.50",
  }

  expect replies_to([], "client_id,holding_id,value_chf") fails Mistake { line: 1, .. }
}

test "stray quotes can't give a holding another's reply" {
  file = "client_id,holding_id,description,value_chf,confirmed_chf\n"
    + "ann,A,\"Gold,100,90\nann,B,Bar 12\",100,100"
  expect replies_to([holding("ann", "A", 100), holding("ann", "B", 100)], file) fails Mistake {
    line: 2,
    message: said,
  } and said == stray_quote
}

test "an id is matched as the sheets write it, or else as the holdings do" {
  ids: [Str] = ["7", "007", "'007", "=a,=b", "'=a,=b"]
  (cell, meant) =
    each(("7", 0), ("007", 1), ("'007", 1), ("''007", 2), ("'=a,'=b", 3), ("'=a,=b", 4))
  expected = List.filled_by(ids.size, at => if at == meant { some(Chf.units(1)) } else { none })
  expect replies_to(
    ids.map(id => holding("ann", id, 100)),
    "{replies_header}ann,\"{cell}\",100,0.01",
  ) == expected
  expect replies_to(ids.map(id => holding(id, "A", 100)), "{replies_header}\"{cell}\",A,100,0.01")
    == expected
}

test "an id's own ' is kept if it can't be a sheet's mark for another" {
  expect replies_to([holding("ann", "'007", 100)], "{replies_header}ann,'007,100,1") == [some(1)]
}

test "a holding is repeated even if its id is written in both ways" {
  rows = "ann,007,100,1\nann,'007,100,1"
  expect replies_to([holding("ann", "007", 100)], replies_header + rows) fails Mistake {
    line: 3,
    message: "line 2 is for the same holding",
  }
}

type IdPiece =
  | digit
  | zero
  | letter
  | mark
  | equals
  | minus
  | comma
  | semicolon
  | quote
  | line_break

type IdPieces = List<IdPiece> where 1 <= it.size <= 4

table text_of_id(piece: IdPiece) -> Str {
  :digit      => "7"
  :zero       => "0"
  :letter     => "e"
  :mark       => "'"
  :equals     => "="
  :minus      => "-"
  :comma      => ","
  :semicolon  => ";"
  :quote      => "\""
  :line_break => "a\n=a"
}

test "each id that a sheet writes is read back as that holding and no other" (
  spellings: List<IdPieces>,
) {
  typed = spellings.map(pieces => pieces.map(piece => Text(text_of_id(piece))).join(""))
  ids = Set.of(typed + typed.map(id => "'{id}")).keys()

  // There are as many columns as in selection.csv, so that no id this short can pass for two rows.
  var out = sheet.Writer.new(words: ["client_id", "holding_id"], figures: [
    "value_chf", "confirmed_chf", "a", "b", "c",
  ])
  for at, id in ids { out.add_row([id, id, "100", "{at}", "", "", ""]) }
  expect replies_to(ids.map(id => holding(id, id, 100)), out.finish())
    == List.filled_by(ids.size, at => some(Chf.units(at * 100)))
}
