import random
import ./fixtures { clients_of, stray_quote }
import ./sheet { Mistake }

fn plans(rows: Str) -> Map<Text, Plan> {
  read_plans("category,interval,negative_interval,zero_every\n{rows}")
}

fn holdings(rows: Str) -> List<Holding> {
  read_holdings(
    "client_id,holding_id,category,description,value_chf\n{rows}",
    plans("cash,1,,1"),
    clients_of([]),
  )
}

test "a plan is read" {
  found = plans("cash,50'000,,none\nbonds,100,0.01,5\n")
  expect found.get("cash") == Plan { interval: 50_000, negative_interval: 50_000, zero_every: none }
  expect found.get("bonds") == Plan { interval: 100, negative_interval: 0.01, zero_every: 5 }
}

test "a plan that can't be followed is refused" {
  row = each(
    "a,0,,1",
    "a,-5,,1",
    "a,,,1",
    "a,5,0,1",
    "a,5,5.01,1",
    "a,5,,0",
    "a,5,,",
    "a,5,,1.5",
    ",5,,1",
    "cash,5,,1",
  )
  expect plans("cash,5,,1\n{row}") fails Mistake { line: 3, .. }
}

fn instructions(rows: Str) -> Instructions {
  read_instructions("client_id,name,address,language,mail,note\n{rows}")
}

test "mailing instructions are read" {
  found = instructions(
    "ann,Ann Roth,\"Seeweg 1 \r\n\r\n8001 Zürich\",DE,send,\nbo,Bo,,,no_mail,Ask Mr Frei"
  )
  expect found.clients.get("ann") == Client {
    name: "Ann Roth",
    address: ["Seeweg 1", "8001 Zürich"],
    language: :de,
    mail: :send,
    note: "",
  }

  expect found.clients.get("bo")
    == Client { name: "Bo", address: [], language: :en, mail: :no_mail, note: "Ask Mr Frei" }

  expect found.line_of("ann") == 2 and found.line_of("bo") == 5
}

test "an address loses a byte-order mark at its start, and keeps other unseen characters" {
  (cell, line) = each(
    ("\u{feff} Weg 1", "Weg 1"),
    ("\u{feff}\u{feff}Weg 1", "\u{feff}Weg 1"),
    ("\u{200b}", "\u{200b}"),
  )
  expect instructions("ann,Ann,{cell},de,send,").clients["ann"].address == [Text(line)]
}

test "unclear mailing instructions are refused" {
  row = each(
    "bo,Bo,Bern,de,,",
    "bo,Bo,Bern,de,no,",
    "bo,Bo, ,de,send,",
    "bo,Bo,\u{feff},de,send,",
    "bo,,Bern,de,send,",
    "bo,Bo,Bern,es,send,",
    "ann,Ann,Bern,de,send,",
  )
  expect instructions("ann,Ann,Bern,de,no_mail,\n{row}") fails Mistake { line: 3, .. }
}

test "holdings are read, and two clients may use one holding id" {
  expect holdings("ann,H1,cash,Account,-1'000.5\nbo,H1,cash,Account,0\n").map(held => held.value)
    == [-1000.50, 0]
  file = "client_id,holding_id,category,description,quantity,value_chf\nann,H1,cash,Account,USD 9,8"
  expect read_holdings(file, plans("cash,1,,1"), clients_of([])) == [
    Holding {
      client_id: "ann",
      id: "H1",
      category: "cash",
      description: "Account",
      quantity: "USD 9",
      value: 8,
    },
  ]
}

test "a holding that would spoil the draw is refused" {
  (row, message) = each(
    ("ann,H1 ,cash,Again,2", "line 2 has the same client_id and holding_id"),
    ("ann,H2,Cash,Account,2", "the plan has no category Cash"),
    ("dee,H2,cash,Account,2", "this client has no mailing instructions"),
    (",H2,cash,Account,2", "client_id is empty"),
    ("ann,H2,cash,Account,", "value_chf has to be an amount such as 1234.50 or -1'234.50"),
    ("ann,H2,cash,Account,92233720368547758.07", "the values up to here are too large to add up"),
    ("ann,H2,cash,Account,-92233720368547758.08", "the values up to here are too large to add up"),
  )
  expect holdings("ann,H1,cash,Account,-0.01\n{row}") fails Mistake { line: 3, message: said }
    and said == message
}

test "stray quotes can't put one client's rows inside another's holding" {
  separator = each(",", ";")
  between = each("", "cy,C1,cash,Loan,-900\n")
  (opening, closing) = each(
    (`ann,A1,cash,"Gold,5`, `bo,B1,cash,Bar 12",7`),
    (`ann,A1,cash,",5`, `bo,B1,cash,",7`),
    (`ann,"A1,cash,Gold,5`, `bo,B1",cash,Bar,7`),
  )
  file = "client_id,holding_id,category,description,value_chf\n{opening}\n{between}{closing}\n"
  expect read_holdings(
    file.replace(",", separator),
    plans("cash,1,,1"),
    clients_of([]),
  ) fails Mistake { line: 2, message: said } and said == stray_quote
}

test "stray quotes can't give a no-mail client the next client's instructions" {
  expect instructions(
    "ann,Ann,\"Bern,de,no_mail,Ask Mr Frei\nbo,Bo,Genf\",fr,send,"
  ) fails Mistake { line: 2, message: said } and said == stray_quote
}

test "stray quotes can't hide rows between two descriptions of several lines" {
  expect holdings("ann,A1,cash,\"Gold\nVault 2,500\nbo,B1,cash,Bar\nVault 3\",700") fails Mistake {
    line: 2,
    message: said,
  } and said == stray_quote
}

test "stray quotes can't hide holdings in the header" {
  file = "client_id,holding_id,category,description,value_chf,\"quantity\nbo,B1,cash,Bar,9000,12\""
  expect read_holdings(file, plans("cash,1,,1"), clients_of([])) fails Mistake {
    line: 1,
    message: said,
  } and said == stray_quote
}

test "stray quotes can't give a category another's interval" {
  file = "category,remark,interval,negative_interval,zero_every\ncash,\"x,100,,1\ngold,y\",9000,,1"
  expect read_plans(file) fails Mistake { line: 2, message: said } and said == stray_quote
}

test "a description may have commas and several lines" {
  description = each("a, b, c, d, e, f", "Gold, 1 kg\nVault 2, Zürich, CH", "Gold\na, b, c, d, e")
  expect holdings("ann,A1,cash,\"{description}\",5").map(held => held.description) == [description]
}

test "an address may have as many lines and commas as two rows" {
  address: List<Text> = ["c/o Roth, Frei, Keller, Moret, LLP", "2, Mill Lane, Send, Woking"]
  expect instructions("ann,Ann,\"{address.join("\n")}\",en,send,").clients["ann"].address == address
}

test "the largest total that's accepted can be drawn from" {
  largest = holdings("ann,H1,cash,A,0.07\nann,H2,cash,B,92233720368547758\n")
  walks = sample.draw(largest, plans("cash,0.01,,1"), "seed")
  expect walks[0].lines.sum(line => line.hits) == Int.max_value()
}

type Input = holdings | mailing | plan
type Prose = word | commas | semicolons | two_lines | three_lines

// One of the three files as a bank might export it. The seed gives the order of its columns.
data Export { input: Input, has_semicolons: Bool, order_seed: u8, prose: [Prose; 3] }

fn Export.separator(self) -> Str {
  if @has_semicolons { ";" } else { "," }
}

table text_of(prose: Prose) -> Str {
  :word        => "Bern"
  :commas      => "a, b, c, d, e, f, g, h"
  :semicolons  => "a; b; c; d; e; f; g; h"
  :two_lines   => "Weg 1\nBern"
  :three_lines => "Weg 1, links\nPostfach\nBern; CH"
}

// A header and three rows. Nothing reads the column of remarks.
fn Export.rows(self) -> List<List<Text>> {
  texts = @prose.map(prose => Text(text_of(prose)))
  (first, second, third) = (texts[0], texts[1], texts[2])
  rows: List<List<Text>> = match @input {
    :holdings => [
      ["client_id", "holding_id", "category", "description", "quantity", "value_chf", "remark"],
      ["ann", "A1", "cash", first, second, "5", third],
      ["bo", "B1", "cash", second, third, "-7.5", first],
      ["cy", "C1", "cash", third, first, "0", second],
    ]
    :mailing => [
      ["client_id", "name", "address", "language", "mail", "note", "remark"],
      ["ann", "Ann", first, "de", "no_mail", second, third],
      ["bo", "Bo", second, "fr", "send", third, first],
      ["cy", "Cy", third, "it", "no_mail", first, second],
    ]
    :plan => [
      ["category", "interval", "negative_interval", "zero_every", "remark"],
      ["bonds", "100", "10", "1", first],
      ["cash", "200", "20", "2", second],
      ["gold", "300", "30", "3", third],
    ]
  }

  var order = List.filled_by(rows[0].size, column => column), rng = random.new(@order_seed)
  rng.shuffle(edit order)
  rows.map(row => order.map(column => row[column]))
}

fn Export.join(self, rows: [List<Text>]) -> Text {
  rows.map(row => row.join(@separator())).join("\r\n")
}

// Reads a file of this kind, and returns how many rows it found.
fn Export.count_rows(self, file: Str) -> Int {
  match @input {
    :holdings => read_holdings(file, plans("cash,1,,1"), clients_of([])).size
    :mailing => read_instructions(file).clients.size
    :plan => read_plans(file).size
  }
}

fn quoted(rows: [List<Text>]) -> List<List<Text>> { rows.map(row => row.map(cell => "\"{cell}\"")) }

test "every row of a sound file is read" (export: Export) {
  expect export.count_rows(export.join(quoted(export.rows()))) == 3
}

test "a file is refused wherever two stray quotes join its rows" (export: Export) {
  rows = export.rows()
  (from, to) = each((0, 1), (0, 2), (0, 3), (1, 2), (1, 3), (2, 3))
  for stray in 0..rows[0].size {
    var written = quoted(rows)
    for line in from..=to {
      for column, cell in rows[line] {
        place = (line, column)
        if (from, stray) <= place and place <= (to, stray) { written[line][column] = cell }
      }
    }

    written[from][stray] = "\"{rows[from][stray]}"
    written[to][stray] = "{rows[to][stray]}\""
    expect export.count_rows(export.join(written)) fails Mistake { .. }
  }
}
