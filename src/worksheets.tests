import ./fixtures { holding, rows_of }

// By Python's hashlib, the seed 1 starts the positive walk at 29.98 and the negative one at 32.50.
fn example() -> List<Walk> {
  plans: Map<Text, sample.Plan> =
    Map.of_pairs([("cash", sample.Plan { interval: 100, negative_interval: 50, zero_every: none })])
  sample.draw(
    [
      holding("bo", "D", 0),
      holding("bo", "C", -50),
      holding("bo", "B", 200),
      holding("ann", "A", 0.05),
    ],
    plans,
    "1",
  )
}

test "the worksheet shows each step along the running totals" {
  expect rows_of(worksheet(example())) == [
    "cash;positive;ann;A;0.05;29.98;100.00;0.00;0.05;0;;no",
    "cash;positive;bo;B;200.00;29.98;100.00;0.05;200.05;2;29.98;yes",
    "cash;negative;bo;C;-50.00;32.50;50.00;0.00;50.00;1;32.50;yes",
    "cash;zero;bo;D;0.00;;;0;1;0;;no",
  ]
}

test "the reconciliation has each stratum and the total" {
  walks = example()
  expect rows_of(reconciliation(walks, totals.of_walks(walks))) == [
    "cash;positive;2;1;1;200.05;200.00;0.05",
    "cash;negative;1;1;0;-50.00;-50.00;0.00",
    "cash;zero;1;0;1;0.00;0.00;0.00",
    ";total;4;2;2;150.05;150.00;0.05",
  ]
}
