// Reads and checks the three files that a draw is made from. Any mistake stops the run, since
// skipping a row would change the sample.
import unicode
import ./line_breaks
import ./mailing { Client, Language, Mail }
import ./sample { Holding, Plan, PositiveChf }
import ./sheet { Row }
import ./stride

pub fn read_plans(file: [u8]) -> Map<Text, Plan> {
  var plans = Map<Text, Plan>()
  sheet.each_row(file, ["category", "interval", "negative_interval", "zero_every"], [], row => {
    category = row.filled_cell("category")
    if plans.has(category) { fail row.mistake("this category already has a plan") }
    plans[category] = read_plan(row)
  })

  plans
}

fn read_plan(row: Row) -> Plan {
  interval = read_interval(row, "interval")
  negative_interval = if row.cell("negative_interval").is_empty() {
    interval
  } else {
    read_interval(row, "negative_interval")
  }

  if negative_interval > interval {
    fail row.mistake("negative_interval is above interval, so a large overdraft could be missed")
  }

  Plan { interval, negative_interval, zero_every: read_zero_every(row) }
}

fn read_interval(row: Row, column: Str) -> PositiveChf {
  PositiveChf.of(row.amount(column)) else fail row.mistake("{column} has to be above zero")
}

fn read_zero_every(row: Row) -> stride.Interval? {
  text = row.cell("zero_every")
  if text == "none" { return none }
  if text.to_int() is some(number) and number >= 1 { return number }
  fail row.mistake("zero_every has to be a whole number from 1 up, or none")
}

// The mailing file's clients, and in the same order the lines on which their rows begin.
pub type Instructions { pub readonly clients: Map<Text, Client>, lines: List<Int> }

pub fn Instructions.line_of(self, client_id: Str) -> Int {
  @lines[@clients.position(client_id) else panic("the file has this client")]
}

pub fn read_instructions(file: [u8]) -> Instructions {
  var clients = Map<Text, Client>(), lines = List<Int>()

  // A real address can have as many lines and commas as two rows, but it has no `mail` cell in it.
  keywords = Mail.all.map(mail => mail.name)
  sheet.each_row(file, ["client_id", "name", "address", "language", "mail"], keywords, row => {
    client_id = row.filled_cell("client_id")
    if clients.has(client_id) { fail row.mistake("this client already has instructions") }
    clients[client_id] = read_client(row)
    lines.push(row.line())
  })

  Instructions { clients, lines }
}

fn read_client(row: Row) -> Client {
  // There's no default, since a letter that's sent against a client's wishes can't be taken back.
  mail = Mail.from_name(row.cell("mail")) else fail row.mistake("mail has to be send or no_mail")
  language_code = row.cell("language").lower_ascii()
  language = Language.from_name(if language_code.is_empty() { "en" } else { language_code })
    else fail row.mistake("language has to be de, fr, it or en, or empty for English")
  address = read_address(row.cell("address"))
  if mail is :send and address.is_empty() { fail row.mistake("address is empty, but mail is send") }
  name = row.filled_cell("name")
  Client { name, address, language, mail, note: row.cell("note") }
}

// A byte-order mark that was pasted in front of an address isn't part of it.
fn read_address(cell: Str) -> List<Text> {
  line_breaks.split(cell.trim_prefix("\u{feff}"))
    .map(line => Text(unicode.trim(line)))
    .filter(line => not line.is_empty())
}

// What this returns can be drawn from: every category has a plan, and no total can overflow. Even a
// client who won't be selected needs instructions, so that trying another seed never gets past a
// gap.
pub fn read_holdings(
  file: [u8],
  plans: Map<Text, Plan>,
  clients: Map<Text, Client>,
) -> List<Holding> {
  var holdings = List<Holding>(), first_lines = Map<(Text, Text), Int>(), gross: i128 = 0
  columns: [Str] = ["client_id", "holding_id", "category", "description", "value_chf"]
  sheet.each_row(file, columns, [], row => {
    holding = read_holding(row)
    if not plans.has(holding.category) {
      fail row.mistake("the plan has no category {holding.category}")
    }

    if not clients.has(holding.client_id) {
      fail row.mistake("this client has no mailing instructions")
    }

    first_line = first_lines.get_or_insert((holding.client_id, holding.id), row.line())
    if first_line != row.line() {
      fail row.mistake("line {first_line} has the same client_id and holding_id")
    }

    gross += i128(holding.value.units).abs()
    if gross > Int.max_value() {
      fail row.mistake("the values up to here are too large to add up")
    }

    holdings.push(holding)
  })

  holdings
}

fn read_holding(row: Row) -> Holding {
  Holding {
    client_id: row.filled_cell("client_id"),
    id: row.filled_cell("holding_id"),
    category: row.filled_cell("category"),
    description: row.filled_cell("description"),
    quantity: row.cell("quantity"),
    value: row.amount("value_chf"),
  }
}
