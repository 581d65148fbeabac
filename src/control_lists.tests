import ./fixtures { clients_of, line, rows_of }

fn example() -> Mailing {
  lines = [
    line("cy", "C1", 3, 1),
    line("bo", "B1", -4, 1),
    line("ann", "A1", 10, 2),
    line("ann", "A2", 1.5, 0),
  ]
  Mailing.new(lines, clients_of([:bo]))
}

test "the checklist has a row for each letter" {
  expect rows_of(checklist(example())) == [
    "L0001;ann;Name of ann;Street of ann, 8001 Zürich;Note on ann;2;1;11.50;10.00;;;;;",
    "L0002;cy;Name of cy;Street of cy, 8001 Zürich;Note on cy;1;1;3.00;3.00;;;;;",
  ]
}

test "the follow-up list has the selected no-mail clients" {
  expect rows_of(follow_up_list(example()))
    == ["F0001;bo;Name of bo;Street of bo, 8001 Zürich;Note on bo;1;1;-4.00;-4.00;;;;"]
}

test "the selection has each sampled holding, mailed or not" {
  expect rows_of(selection(example())) == [
    "L0001;ann;A1;cash;Holding A1;10.00;",
    "L0002;cy;C1;cash;Holding C1;3.00;",
    "F0001;bo;B1;cash;Holding B1;-4.00;",
  ]
}
