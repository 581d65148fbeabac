import ./fixtures {
  Answered, Owner, SmallPlan, clients_of, files_saved, holdings_in, june_audit, line,
  replies_from_ann, replies_in, walk, walks_of,
}
import ./money { Chf }
import ./replies { Replies }
import ./sample { Walk }

fn reminder_files(walks: [Walk], answers: Replies, no_mail: [Owner]) -> Map<Text, Text> {
  post = Mailing.new(walks.flat_map(one => one.lines), clients_of(no_mail))
  due = Reminders.new(post, findings.of_walks(walks, answers))
  files = files_saved(save => due.each_file(june_audit(), save))
  expect due.summary() == "Reminders: {files.size}."
  files
}

// Ann's A and B are sampled, and her C isn't.
fn reminders_to_ann(amounts: [(Str, Chf)], no_mail: [Owner] = []) -> List<Text> {
  lines = [line("ann", "A", 5, hits: 1), line("ann", "B", 5, hits: 1), line("ann", "C", 5, hits: 0)]
  reminder_files([walk(:positive, 1000, lines)], replies_from_ann(amounts), no_mail).keys()
}

test "a client gets one reminder, however many of their holdings are open" {
  expect reminders_to_ann([]) == ["reminders/L0001.html"]
  expect reminders_to_ann([("A", 5)]) == ["reminders/L0001.html"]
}

test "an answer for an extra doesn't settle an open holding" {
  expect reminders_to_ann([("A", 5), ("C", 5)]) == ["reminders/L0001.html"]
}

test "a client who answered for the sampled holdings isn't reminded, even if they disagree" {
  expect reminders_to_ann([("A", 5), ("B", 0)]).is_empty()
}

test "a client who is marked for no mail isn't reminded" {
  expect reminders_to_ann([], no_mail: [:ann]).is_empty()
}

test "just those who owe an answer get their own letter again, whatever else they have said" (
  book: List<Answered>,
  plan: SmallPlan,
  no_mail: List<Owner>,
) {
  holdings = holdings_in(book)
  walks = walks_of(book, plan, plan)
  lines = walks.flat_map(one => one.lines)
  sampled = lines.filter(one => one.hits > 0).map(one => one.holding)
  unanswered =
    sampled.filter(one => book[holdings.find(one) else panic("it's in the book")].confirmed is none)

  var expected = Map<Text, Text>()
  for at, statement in Mailing.new(lines, clients_of(no_mail)).letters {
    if unanswered.any(one => one.client_id == statement.client_id) {
      first = letter.page(statement, "L000{at + 1}", june_audit()).into_text()
      expected["reminders/L000{at + 1}.html"] =
        first.replace("<h1>", "<p><b>Reminder. We are still waiting for your reply.</b></p>\n<h1>")
    }
  }

  expect reminder_files(walks, replies_in(book), no_mail) == expected
}
