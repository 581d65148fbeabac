// The lists on which auditors track their requests. Each ends with empty columns to fill in.
import ./mailing { Mailing, Statement }
import ./sheet

// A reference, and not a client's id, names a letter's file. Ids are confidential, and two of them
// may be the same to a disk that ignores case.
pub fn letter_reference(position: Int) -> Text { "L{(position + 1).zero_pad(4)}" }

fn follow_up_reference(position: Int) -> Text { "F{(position + 1).zero_pad(4)}" }

// Has a row for each letter.
pub fn checklist(post: Mailing) -> Text {
  client_list(post.letters, letter_reference, [
    "sent_on", "reminded_on", "reply_on", "agrees", "checked_by",
  ])
}

// Has a row for each selected client who is marked for no mail.
pub fn follow_up_list(post: Mailing) -> Text {
  client_list(post.follow_ups, follow_up_reference, [
    "procedure", "done_on", "result", "checked_by",
  ])
}

fn client_list(statements: [Statement], reference: fn(Int) -> Text, to_fill_in: [Text]) -> Text {
  var out = sheet.Writer.new(
    words: ["reference", "client_id", "name", "address", "note"],
    figures: ["holdings", "sampled", "whole_chf", "sampled_chf"],
    blanks: to_fill_in,
  )
  for position, statement in statements {
    sampled = statement.lines.filter(line => line.is_selected())
    out.add_row([
      reference(position),
      statement.client_id,
      statement.client.name,
      statement.client.address.join(", "),
      statement.client.note,
      "{statement.lines.size}",
      "{sampled.size}",
      statement.lines.sum(line => line.holding.value).text(),
      sampled.sum(line => line.holding.value).text(),
    ])
  }

  out.finish()
}

// Has a row for each sampled holding, with the letter or follow-up that covers it.
pub fn selection(post: Mailing) -> Text {
  var out = sheet.Writer.new(
    words: ["reference", "client_id", "holding_id", "category", "description"],
    figures: ["value_chf"],
    blanks: ["confirmed_chf"],
  )
  for position, letter in post.letters { add_sampled(edit out, letter_reference(position), letter) }
  for position, follow_up in post.follow_ups {
    add_sampled(edit out, follow_up_reference(position), follow_up)
  }

  out.finish()
}

fn add_sampled(edit out: sheet.Writer, reference: Str, statement: Statement) {
  for line in statement.lines {
    if not line.is_selected() { continue }
    holding = line.holding
    out.add_row([
      reference,
      holding.client_id,
      holding.id,
      holding.category,
      holding.description,
      holding.value.text(),
    ])
  }
}
