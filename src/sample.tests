import random
import ./fixtures { Position, SmallPlan, cash_plan, holding, holdings_of, plans_of }

fn selected_ids(walks: [Walk]) -> List<Text> {
  walks.flat_map(walk => walk.lines.filter(line => line.is_selected()).map(line => line.holding.id))
}

test "no holdings give no walks" { expect draw([], cash_plan(100), "seed").is_empty() }

test "a holding of exactly the interval is selected, and an overdraft doesn't offset it" (
  seed: Text,
) {
  holdings = [holding("ann", "A", -100), holding("ann", "B", 100), holding("bo", "C", 0)]
  expect selected_ids(draw(holdings, cash_plan(100), seed)) == ["B", "A"]
}

test "every Nth holding of zero value is selected" (seed: Text) {
  holdings = List.filled_by(12, at => holding("ann", "H{at}", 0))
  expect selected_ids(draw(holdings, cash_plan(100, 1), seed)).size == 12
  expect selected_ids(draw(holdings, cash_plan(100, 4), seed)).size == 3
  expect selected_ids(draw(holdings, cash_plan(100), seed)).is_empty()
}

// Lays the holdings out a centime at a time, and counts along them as one would by hand.
fn model_ids(
  holdings: [Holding],
  category: Str,
  sign: Int,
  key: Str,
  interval: stride.Interval,
) -> List<Text> {
  members = holdings.filter(held => held.category == category and held.value.units.sign() == sign)
  var centimes = List<Text>()
  for held in members.sorted_by(held => held.id).sorted_by(held => held.client_id) {
    for _ in 0..max(held.value.units.abs(), 1) { centimes.push(held.id) }
  }

  var ids = List<Text>(), at = Stride.from_key(key, interval).start - 1
  while at < centimes.size {
    ids.push_unique(centimes[at])
    at += interval
  }

  ids
}

test "the draw agrees with counting centimes by hand" (
  positions: List<Position>,
  bonds: SmallPlan,
  cash: SmallPlan,
  seed: u8,
) {
  holdings = holdings_of(positions)
  var expected = List<Text>()
  for (name, plan) in [("bonds", bonds), ("cash", cash)] {
    expected += model_ids(holdings, name, 1, "{seed}|{name}|positive", plan.interval)
    expected += model_ids(holdings, name, -1, "{seed}|{name}|negative", plan.negative_interval)
    if plan.zero_every is some(interval) {
      expected += model_ids(holdings, name, 0, "{seed}|{name}|zero", interval)
    }
  }

  expect selected_ids(draw(holdings, plans_of(bonds, cash), "{seed}")) == expected
}

test "the order of the holdings doesn't matter" (
  positions: List<Position>,
  plan: SmallPlan,
  shuffle_seed: u32,
) {
  holdings = holdings_of(positions)
  var shuffled = copy holdings, rng = random.new(shuffle_seed)
  rng.shuffle(edit shuffled)
  plans = plans_of(plan, plan)
  expect draw(shuffled, plans, "seed") == draw(holdings, plans, "seed")
}
