// Decides who is reminded, once the replies have been compared with the sample.
import ./control_lists
import ./findings { Finding }
import ./letter { Audit }
import ./mailing { Mailing }

// The letters that are sent again. Each is kept as its position, which gives it its reference.
pub type Reminders { post: read Mailing, positions: List<Size> }

// A client who is marked for no mail has no letter, so isn't reminded even if a holding is open.
pub fn Reminders.new(post: Mailing, found: [Finding]) -> Reminders {
  from post

  var awaited = Set<Text>()
  for finding in found {
    if finding.status is :open { awaited.add(finding.holding.client_id) }
  }

  var positions = List<Size>()
  for position, statement in post.letters {
    if awaited.has(statement.client_id) { positions.push(position) }
  }

  Reminders { post, positions }
}

// Passes on each file's name and contents, one at a time.
pub fn Reminders.each_file<E>(self, audit: Audit, save: fn(Str, Str) fails E) fails E {
  for position in @positions {
    reference = control_lists.letter_reference(position)
    page = letter.reminder(@post.letters[position], reference, audit)
    save("reminders/{reference}.html", page.text())
  }
}

pub fn Reminders.summary(self) -> Text { "Reminders: {@positions.size}." }
