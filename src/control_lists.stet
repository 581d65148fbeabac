// The lists on which auditors track their requests. Each ends with empty columns to fill in.
import ./mailing { Mailing, Statement }
import ./references { follow_up_reference, letter_reference }
import ./sample { Holding }
import ./sheet

// Whether a row begins with the reference for a position in `statements`, and that client's id.
spec fn is_filed_under(row: [Text], statements: [Statement], reference: fn(Int) -> Text) -> Bool {
  row.size >= 2 and any position in 0..statements.size {
    row[0] == reference(position) and row[1] == statements[position].client_id
  }
}

// Has a row for each letter.
pub fn checklist(post: Mailing) -> Text {
  claim before sheet.Writer.add_row(_, row) { is_filed_under(row, post.letters, letter_reference) }

  client_list(post.letters, letter_reference, [
    "sent_on", "reminded_on", "reply_on", "agrees", "checked_by",
  ])
}

// Has a row for each selected client who is marked for no mail.
pub fn follow_up_list(post: Mailing) -> Text {
  claim before sheet.Writer.add_row(_, row) {
    is_filed_under(row, post.follow_ups, follow_up_reference)
  }

  client_list(post.follow_ups, follow_up_reference, [
    "procedure", "done_on", "result", "checked_by",
  ])
}

fn client_list(statements: [Statement], reference: fn(Int) -> Text, to_fill_in: [Text]) -> Text {
  var out = sheet.Writer.new(
    words: ["reference", "client_id", "name", "address", "note"],
    figures: ["holdings", "sampled", "whole_chf", "sampled_chf"],
    blanks: to_fill_in,
  )
  for position, statement in statements {
    sampled = statement.lines.filter(line => line.is_selected())
    out.add_row([
      reference(position),
      statement.client_id,
      statement.client.name,
      statement.client.address.join(", "),
      statement.client.note,
      "{statement.lines.size}",
      "{sampled.size}",
      statement.lines.sum(line => line.holding.value).text(),
      sampled.sum(line => line.holding.value).text(),
    ])
  }

  out.finish()
}

pub const selection_words: List<Text> = [
  "reference", "client_id", "holding_id", "category", "description",
]

// Has a row for each sampled holding, with the letter or follow-up that covers it.
pub fn selection(post: Mailing) -> Text {
  claim before sheet.Writer.add_row(_, row) {
    is_filed_under(row, post.letters, letter_reference)
      or is_filed_under(row, post.follow_ups, follow_up_reference)
  }

  var out =
    sheet.Writer.new(words: selection_words, figures: ["value_chf"], blanks: ["confirmed_chf"])
  for position, letter in post.letters { add_sampled(edit out, letter_reference(position), letter) }
  for position, follow_up in post.follow_ups {
    add_sampled(edit out, follow_up_reference(position), follow_up)
  }

  out.finish()
}

fn add_sampled(edit out: sheet.Writer, reference: Str, statement: Statement) {
  for line in statement.lines {
    if line.is_selected() { out.add_row(selection_row(reference, line.holding)) }
  }
}

pub fn selection_row(reference: Str, holding: Holding) -> List<Text> {
  [
    reference,
    holding.client_id,
    holding.id,
    holding.category,
    holding.description,
    holding.value.text(),
  ]
}
