import ./fixtures { Position, SmallPlan, holding, holdings_of, plans_of }

test "values are added with their signs" {
  plans: Map<Text, sample.Plan> = Map.of_pairs([
    ("cash", sample.Plan { interval: 0.01, negative_interval: 0.01, zero_every: none }),
  ])
  holdings = [
    holding("ann", "A", 0.10),
    holding("ann", "B", 0.20),
    holding("bo", "C", -5),
    holding("bo", "D", 0),
  ]
  totals = of_walks(sample.draw(holdings, plans, "seed"))
  expect totals.whole == Tally { count: 4, value: -4.70 }
  expect totals.sampled == Tally { count: 3, value: -4.70 }
  expect totals.unsampled == Tally { count: 1, value: 0 }
}

test "the parts add up to the holdings" (
  positions: List<Position>,
  bonds: SmallPlan,
  cash: SmallPlan,
  seed: Text,
) {
  totals = of_walks(sample.draw(holdings_of(positions), plans_of(bonds, cash), seed))
  expect totals.sampled.count + totals.unsampled.count == positions.size
  expect (totals.sampled.value + totals.unsampled.value).units
    == positions.sum(position => position.centimes)
}
