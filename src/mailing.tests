import ./fixtures { Owner, Position, SmallPlan, clients_of, holdings_of, line, plans_of }

fn ids(statements: [Statement]) -> List<Text> { statements.map(statement => statement.client_id) }

test "a client gets one letter with all of their holdings, however many were selected" {
  lines = [
    line("bo", "B1", 5, 1),
    line("ann", "A1", 1, 0),
    line("cy", "C1", 9, 0),
    line("ann", "A2", 7, 3),
    line("ann", "A3", -7, 1),
  ]
  mailing = Mailing.new(lines, clients_of([]))
  expect ids(mailing.letters) == ["ann", "bo"]
  expect mailing.letters[0].lines.map(own => own.holding.id) == ["A1", "A2", "A3"]
  expect mailing.follow_ups.is_empty()
}

test "a no-mail client is followed up only if selected" {
  mailing = Mailing.new(
    [line("ann", "A1", 5, 1), line("bo", "B1", 5, 0), line("cy", "C1", 5, 0)],
    clients_of([:ann, :bo]),
  )
  expect mailing.letters.is_empty()
  expect ids(mailing.follow_ups) == ["ann"]
}

test "marking clients for no mail only moves them from the letters to the follow-ups" (
  positions: List<Position>,
  plan: SmallPlan,
  no_mail: List<Owner>,
) {
  lines =
    sample.draw(holdings_of(positions), plans_of(plan, plan), "seed").flat_map(walk => walk.lines)
  selected = Owner.all.filter(
    owner => lines.any(own => own.hits > 0 and own.holding.client_id == owner.name)
  )
  mailing = Mailing.new(lines, clients_of(no_mail))
  expect ids(mailing.letters)
    == selected.filter(owner => not no_mail.has(owner)).map(owner => "{owner.name}")
  expect ids(mailing.follow_ups)
    == selected.filter(owner => no_mail.has(owner)).map(owner => "{owner.name}")
}
