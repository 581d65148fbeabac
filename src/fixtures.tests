// What the tests share: small books of holdings, with so few clients and categories that they often
// coincide, and ways to read back what's written.
import csv
import time
import ./letter { Audit }
import ./mailing { Client }
import ./money { Chf }
import ./record { Sources }
import ./replies { Replies }
import ./sample { Holding, Line, Plan, PositiveChf, Stratum, Walk }
import ./stride { Stride }

pub type Owner = ann | bo | cy
pub type Category = bonds | cash
pub type Centimes = Int where -40 <= it <= 40
pub data Position { owner: Owner, category: Category, centimes: Centimes }

pub type SmallInterval = Int where 1 <= it <= 50

pub data SmallPlan {
  interval: SmallInterval,
  negative_interval: SmallInterval,
  zero_every: SmallInterval?,
} where negative_interval <= interval

// A holding, and what its client would confirm.
pub data Answered { position: Position, confirmed: Centimes? }

pub const largest: Chf = 92_233_720_368_547_758.07

pub const replies_header = "client_id,holding_id,value_chf,confirmed_chf\n"

pub const stray_quote =
  "a cell seems to contain other rows, so look for a stray quote, or join the cell's lines"

pub fn holding(client_id: Str, id: Str, value: Chf, category: Str = "cash") -> Holding {
  Holding { client_id, id, category, description: "Holding {id}", quantity: "", value }
}

// Gives each position an id of its own.
pub fn holdings_of(positions: [Position]) -> List<Holding> {
  var holdings = List<Holding>()
  for at, position in positions {
    holdings.push(
      holding(position.owner.name, "H{at}", Chf.units(position.centimes), position.category.name)
    )
  }

  holdings
}

pub fn holdings_in(book: [Answered]) -> List<Holding> {
  holdings_of(book.map(entry => entry.position))
}

pub fn cash_plan(interval: PositiveChf, zero_every: stride.Interval? = none) -> Map<Text, Plan> {
  Map.of_pairs([("cash", Plan { interval, negative_interval: interval, zero_every })])
}

pub fn plans_of(bonds: SmallPlan, cash: SmallPlan) -> Map<Text, Plan> {
  Map.of_pairs([("bonds", plan_of(bonds)), ("cash", plan_of(cash))])
}

fn plan_of(plan: SmallPlan) -> Plan {
  Plan {
    interval: Chf.units(plan.interval),
    negative_interval: Chf.units(plan.negative_interval),
    zero_every: plan.zero_every,
  }
}

// The sources of a draw that wasn't read from files, and so has no hashes.
pub fn sources_of(seed: Str, plans: Map<Text, Plan>) -> Sources {
  Sources { seed, plans, holdings_hash: "", mailing_hash: "", plan_hash: "" }
}

// Instructions for every Owner.
pub fn clients_of(no_mail: [Owner]) -> Map<Text, Client> {
  var clients = Map<Text, Client>()
  for owner in Owner.all {
    clients[owner.name] = Client {
      name: "Name of {owner.name}",
      address: ["Street of {owner.name}", "8001 Zürich"],
      language: :en,
      mail: if no_mail.has(owner) { :no_mail } else { :send },
      note: "Note on {owner.name}",
    }
  }

  clients
}

pub fn june_audit() -> Audit {
  as_of = time.Date.of(2026, 6, 30) else panic("that's a date")
  Audit { bank: "Bank & Cie", as_of, reply_to: ["Audit AG", "3001 Bern"] }
}

pub fn line(client_id: Str, id: Str, value: Chf, hits: Int) -> Line {
  Line { holding: holding(client_id, id, value), before: 0, after: 0, hits }
}

// The interval is in centimes, or in holdings for the zero stratum.
pub fn walk(stratum: Stratum, interval: Int, lines: [Line]) -> Walk {
  Walk { category: "cash", stratum, stride: Stride { start: 1, interval }, lines }
}

pub fn walks_of(book: [Answered], bonds: SmallPlan, cash: SmallPlan) -> List<Walk> {
  sample.draw(holdings_in(book), plans_of(bonds, cash), "seed")
}

pub fn replies_in(book: [Answered]) -> Replies {
  var answers = Replies {}
  for at, entry in book {
    if entry.confirmed is some(centimes) {
      answers.add(entry.position.owner.name, "H{at}", Chf.units(centimes))
    }
  }

  answers
}

// Ann's confirmed amounts, by holding id.
pub fn replies_from_ann(amounts: [(Str, Chf)]) -> Replies {
  var answers = Replies {}
  for (id, confirmed) in amounts { answers.add("ann", id, confirmed) }
  answers
}

// What an `each_file` passes on, by name. No name may come twice.
pub fn files_saved(each_file: fn(fn(Str, Str))) -> Map<Text, Text> {
  var files = Map<Text, Text>()
  each_file((name, contents) => {
    expect not files.has(name)
    files[name] = contents
  })

  files
}

// A written sheet's rows after its header, without the quotes that the writer may put around cells.
pub fn rows_of(sheet: Str) -> List<Text> { csv.rows(sheet, ';')[1..].map(cells => cells.join(";")) }

// The same rows, with only the columns that have these names.
pub fn columns_of(sheet: Str, names: [Str]) -> List<Text> {
  var reader = csv.named_reader(sheet, ';'), rows = List<Text>()
  while reader.next() {
    rows.push(names.map(name => Text(reader.get(name) else panic("no column {name}"))).join(";"))
  }

  rows
}

// The rows that a browser repeats on each printed page of a letter's table.
pub fn heading_rows(page: Str) -> List<Text> {
  (_, some(table_on)) = page.cut_text("<table>\n<thead>") else panic("a letter has a table")
  (heading, some(_)) = table_on.cut_text("</thead>") else panic("a table's heading ends")
  heading.lines().map(row => Text(row))
}
