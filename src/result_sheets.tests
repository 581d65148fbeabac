import csv
import ./fixtures {
  Answered, Owner, SmallPlan, clients_of, line, replies_from_ann, replies_in, rows_of, walk,
  walks_of,
}
import ./references

test "the extras come last, by client id and holding id, under their clients' references" {
  positive = [
    line("ann", "A", 5, hits: 1),
    line("ann", "Z", 1, hits: 0),
    line("bo", "A", 7, hits: 1),
    line("bo", "B", 2, hits: 0),
  ]
  negative = [line("ann", "M", -1, hits: 0), line("ann", "N", -1, hits: 0)]
  var answers = replies_from_ann([("A", 6), ("Z", 1), ("M", -3)])
  answers.add("bo", "B", 0)
  found =
    findings.of_walks([walk(:positive, 1000, positive), walk(:negative, 1000, negative)], answers)
  expect rows_of(results(Mailing.new(positive[..] + negative, clients_of([:ann])), found)) == [
    "L0001;bo;A;cash;Holding A;7.00;;open;;",
    "F0001;ann;A;cash;Holding A;5.00;6.00;different;-1.00;-2.00",
    "F0001;ann;M;cash;Holding M;-1.00;-3.00;extra;2.00;2.00",
    "F0001;ann;Z;cash;Holding Z;1.00;1.00;extra;0.00;0.00",
    "L0001;bo;B;cash;Holding B;2.00;0.00;extra;2.00;2.00",
  ]
}

test "the results begin with the rows of selection.csv, and go on with just the extras" (
  book: List<Answered>,
  plan: SmallPlan,
  no_mail: List<Owner>,
) {
  walks = walks_of(book, plan, plan)
  post = Mailing.new(walks.flat_map(walked => walked.lines), clients_of(no_mail))
  asked = references.by_client(post)
  found = findings.of_walks(walks, replies_in(book)).filter(one => asked.has(one.holding.client_id))
  selection = csv.rows(control_lists.selection(post), ';')
  rows = csv.rows(results(post, found), ';')
  expect rows.size == found.size + 1
  for at, row in rows {
    expect (row[7] == "extra") == (at >= selection.size)
    if at < selection.size { expect row[..6] == selection[at][..6] }
    expect selection.any(sampled => sampled[..2] == row[..2])
  }
}

test "each figure is in its own column, and an unknown limit is empty" {
  lines = [
    line("ann", "A", 5, hits: 1),
    line("ann", "B", 4, hits: 1),
    line("ann", "C", 2, hits: 1),
    line("ann", "D", 1, hits: 0),
  ]
  answers = replies_from_ann([("A", 5), ("B", 3), ("C", 5)])
  cash = walk(:positive, 1000, lines)
  silent = walk(:positive, 1000, [line("bo", "A", 70, hits: 1)])
  by_category = Map.of_pairs([(Text("cash"), Outcome.new([cash], answers))])
  expect rows_of(evaluation(by_category, Outcome.new([cash, silent], answers))) == [
    "cash;category;1;2;0;5.00;6.00;0.00;1.00;2.50;34.38;3.00;15.00;56.25",
    ";total;1;2;1;5.00;6.00;70.00;1.00;2.50;;3.00;15.00;",
  ]
}
