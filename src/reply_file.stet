// Reads the replies, and matches each row to the draw. Any row that doesn't fit stops the run.
import ./mailing { Mailing }
import ./money { Chf }
import ./references
import ./replies { Replies }
import ./sample { Walk }
import ./sheet

// The value of each holding, by client id and then holding id.
fn books_of(walks: [Walk]) -> Map<Text, Map<Text, Chf>> {
  var books = Map<Text, Map<Text, Chf>>()
  for walk in walks {
    for line in walk.lines {
      books.get_or_insert(line.holding.client_id, Map())[line.holding.id] = line.holding.value
    }
  }

  books
}

// A client can dispute anything in their letter, so a row may be for any holding of a selected
// client. Its value has to be the holding's, or the reply would be to some other question. Any
// reference has to be the client's, or this run's draw isn't the one that was mailed.
pub fn read(file: [u8], walks: [Walk], post: Mailing) -> Replies {
  books = books_of(walks)
  reference_of = references.by_client(post)
  var answers = Replies {}, first_lines = Map<(Text, Text), Int>()
  sheet.each_row(file, ["client_id", "holding_id", "value_chf", "confirmed_chf"], [], row => {
    client_id =
      row.find_id("client_id", books) else fail row.mistake("the holdings have no such client_id")
    book = books[client_id]
    id = row.find_id("holding_id", book) else fail row.mistake("this client has no such holding_id")
    own_reference = reference_of.get(client_id) else fail row.mistake("this client wasn't selected")
    reference = row.cell("reference")
    if not reference.is_empty() and reference != own_reference {
      fail row.mistake("reference isn't this client's in this run")
    }

    first_line = first_lines.get_or_insert((client_id, id), row.line())
    if first_line != row.line() {
      fail row.mistake("line {first_line} is for the same holding")
    }

    if row.amount("value_chf") != book[id] {
      fail row.mistake("value_chf isn't this holding's value")
    }

    if not row.cell("confirmed_chf").is_empty() {
      answers.add(client_id, id, row.amount("confirmed_chf"))
    }
  })

  answers
}
