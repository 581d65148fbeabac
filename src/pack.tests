import ./fixtures {
  Owner, Position, SmallPlan, clients_of, columns_of, files_saved, holdings_of, june_audit,
  plans_of, sources_of,
}

fn pack_of(holdings: [Holding], plan: SmallPlan, no_mail: [Owner]) -> Pack {
  Pack.new(holdings, clients_of(no_mail), sources_of("seed", plans_of(plan, plan)))
}

fn pack_files(drawn: Pack) -> Map<Text, Text> {
  files_saved(save => drawn.each_file(june_audit(), save))
}

test "the files agree on who was selected, and on who gets which letter" (
  positions: List<Position>,
  plan: SmallPlan,
  no_mail: List<Owner>,
) {
  holdings = holdings_of(positions)
  files = pack_files(pack_of(holdings, plan, no_mail))
  owners = columns_of(files["worksheet.csv"], ["client_id"])
  var selected = Set<Text>()
  for at, answer in columns_of(files["worksheet.csv"], ["selected"]) {
    if answer == "yes" { selected.add(owners[at]) }
  }

  asked = Owner.all.filter(owner => selected.has(owner.name))
  mailed = asked.filter(owner => not no_mail.has(owner)).map(owner => Text(owner.name))
  followed_up = asked.filter(owner => no_mail.has(owner)).map(owner => Text(owner.name))
  expect columns_of(files["checklist.csv"], ["client_id"]) == mailed
  expect columns_of(files["follow-up.csv"], ["client_id"]) == followed_up
  expect Set.of(columns_of(files["selection.csv"], ["client_id"])) == selected
  expect files["record.txt"].contains(
    "Letters: {mailed.size}\nNo-mail clients to follow up: {followed_up.size}\n"
  )

  expect files.count((name, _) => name.starts_with("letters/")) == mailed.size
  for at, reference in columns_of(files["checklist.csv"], ["reference"]) {
    page = files["letters/{reference}.html"]
    expect page.contains("<p>Reference {reference}</p>")
    expect fixtures.heading_rows(page)[0] == "<tr><th colspan=\"4\">Reference {reference}</th></tr>"
    for owner in Owner.all {
      expect page.contains("of {owner.name}") == (owner.name == mailed[at])
    }

    for holding in holdings {
      expect page.count("<td>{holding.id}</td>") == Int(holding.client_id == mailed[at])
    }
  }
}

test "each client has a reference of their own, which is the same in every list" (
  positions: List<Position>,
  plan: SmallPlan,
  no_mail: List<Owner>,
) {
  files = pack_files(pack_of(holdings_of(positions), plan, no_mail))
  var owners = Map<Text, Text>()
  for (name, prefix) in [("checklist.csv", "L"), ("follow-up.csv", "F")] {
    client_ids = columns_of(files[name], ["client_id"])
    expect client_ids.is_sorted()
    for at, reference in columns_of(files[name], ["reference"]) {
      expect reference == "{prefix}000{at + 1}"
      owners[reference] = client_ids[at]
    }
  }

  holders = columns_of(files["selection.csv"], ["client_id"])
  for at, reference in columns_of(files["selection.csv"], ["reference"]) {
    expect owners.get(reference) == holders[at]
  }
}

test "a letter doesn't depend on what anyone else holds" (
  positions: List<Position>,
  plan: SmallPlan,
) {
  // No SmallPlan can miss this holding, so Ann always gets the first letter.
  holdings = holdings_of(positions) + [fixtures.holding("ann", "large", 1)]
  own = holdings.filter(holding => holding.client_id == "ann")
  expect pack_files(pack_of(holdings, plan, []))["letters/L0001.html"]
    == pack_files(pack_of(own, plan, []))["letters/L0001.html"]
}

const not_letters = ascii_set_where(c => c is not 'a'..='z')

test "the record and the summary name no client" (positions: List<Position>, plan: SmallPlan) {
  drawn = pack_of(holdings_of(positions), plan, [:bo])
  text = pack_files(drawn)["record.txt"] + drawn.summary()
  words = text.split_in(not_letters).list()
  for owner in Owner.all { expect not words.has(owner.name) }
}

// With its mark, the second id would sort first.
test "the record explains the marks that the worksheet puts on ids" {
  holdings = [fixtures.holding("ann", "123", 1), fixtures.holding("ann", "900-1", 1)]
  plan = SmallPlan { interval: 1, negative_interval: 1, zero_every: none }
  files = pack_files(pack_of(holdings, plan, []))
  expect columns_of(files["worksheet.csv"], ["holding_id"]) == ["123", "'900-1"]
  expect files["record.txt"].contains("Leave that ' out")
}
