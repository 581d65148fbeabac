import ./findings { TooLarge }
import ./fixtures {
  Answered, SmallPlan, largest, line, replies_from_ann, replies_in, walk, walks_of,
}

fn centimes_of(sums: Figures) -> (Int, Int, Int?) {
  (sums.found.units, sums.projected.units, sums.upper_limit.map(limit => limit.units))
}

test "the scaled differences get their factors largest first, in each direction" {
  ids: [Str] = ["A", "B", "C", "D", "E", "F", "G", "H", "I"]
  lines = ids.map(id => line("ann", id, 50, hits: 1)) + [line("ann", "J", 50, hits: 0)]
  answers = replies_from_ann([
    ("A", 47),
    ("B", 42),
    ("C", 49),
    ("D", 45),
    ("E", 43),
    ("F", 48),
    ("G", 44),
    ("H", 46),
    ("I", 50.01),
  ])
  sums = Outcome.new([walk(:positive, 100_00, lines)], answers)
  weighted = 16 * 175 + 14 * 155 + 12 * 146 + 10 * 140 + 8 * 136 + 6 * 133 + 4 * 130 + 2 * 130
  expect centimes_of(sums.too_high) == (36_00, 72_00, some(300_00 + weighted))
  expect centimes_of(sums.too_low) == (1, 2, some(300_00 + 4))
}

test "only a positive or negative stratum with an unsampled holding counts for the first part" {
  complete = walk(:positive, 900, [line("ann", "A", 5, hits: 1)])
  overdrafts = walk(:negative, 70, [line("ann", "B", -0.10, hits: 0)])
  zeros = walk(:zero, 800, [line("ann", "C", 0, hits: 0)])
  answers = replies_from_ann([("A", 5), ("B", -0.10)])
  expect Outcome.new([complete, overdrafts, zeros], answers).too_low.upper_limit == 2.10
  expect Outcome.new([complete, zeros], answers).too_low.upper_limit == 0
  expect Outcome.new([], answers).too_low.upper_limit == 0
}

test "a sum above the largest total is refused" {
  walks = [walk(:zero, 1, [line("ann", "A", 0, hits: 1), line("ann", "B", 0, hits: 1)])]
  expect Outcome.new(walks, replies_from_ann([("A", largest), ("B", -largest)])).too_low.upper_limit
    == largest
  expect Outcome.new(walks, replies_from_ann([("A", largest), ("B", 0.01)])) fails TooLarge {}
}

test "a limit above the largest total is refused, but only once it's known" {
  lines = [line("ann", "A", 1, hits: 1), line("ann", "B", 1, hits: 0)]
  third = Int.max_value() / 3
  expect Outcome.new([walk(:positive, third, lines)], replies_from_ann([
    ("A", 1),
    ("B", 1.01),
  ])).too_low.upper_limit == largest
  expect Outcome.new([walk(:positive, third + 1, lines)], replies_from_ann([
    ("A", 1),
  ])) fails TooLarge {}
  expect Outcome.new([walk(:positive, third + 1, lines)], replies_from_ann([])).too_low.upper_limit
    is none
}

// The three figures, worked out slowly by the steps in evaluation_method.txt. `sign` is 1 for books
// that are too high.
fn model(book: [Answered], bonds: SmallPlan, cash: SmallPlan, sign: Int) -> (Int, Int, Int?) {
  lines = walks_of(book, bonds, cash).flat_map(walked => walked.lines)
  is_sampled =
    List.filled_by(book.size, at => lines.any(one => one.holding.id == "H{at}" and one.hits > 0))
  var found = 0, widest = 0, unscaled = 0, scaled = List<Int>(), is_open = false
  for at, entry in book {
    (category, value) = (entry.position.category, entry.position.centimes)
    plan = if category is :bonds { bonds } else { cash }
    interval = if value > 0 { plan.interval } else { plan.negative_interval }
    if value != 0 and not is_sampled[at] { widest = max(widest, interval) }
    if is_sampled[at] and entry.confirmed is none { is_open = true }
    confirmed = entry.confirmed else continue
    difference = (value - confirmed) * sign
    if difference <= 0 { continue }
    found += difference
    var has_unsampled = false
    for other_at, other in book {
      if other.position.category == category
          and other.position.centimes.sign() == value.sign()
          and not is_sampled[other_at] {
        has_unsampled = true
      }
    }

    if not is_sampled[at] or value.abs() >= interval or not has_unsampled {
      unscaled += difference
    } else if value == 0 {
      scaled.push(difference * (plan.zero_every else panic("a zero value was sampled")))
    } else {
      scaled.push((difference * interval).ceil_div(value.abs()))
    }
  }

  var limit = 3 * widest + unscaled
  factors = [175, 155, 146, 140, 136, 133]
  for rank, size in scaled.sorted().reversed() {
    limit += (size * (factors.get(rank) else 130)).ceil_div(100)
  }

  (found, unscaled + scaled.sum(), if is_open { none } else { some(limit) })
}

// Few generated books have a reply for every sampled holding, so the gaps are filled in.
fn completed(book: [Answered]) -> List<Answered> {
  book.map(entry => Answered { ..entry, confirmed: entry.confirmed else entry.position.centimes })
}

test "the figures are those of a plain model" (
  drawn: List<Answered>,
  bonds: SmallPlan,
  cash: SmallPlan,
) {
  book = if each(true, false) { completed(drawn) } else { drawn }
  sums = Outcome.new(walks_of(book, bonds, cash), replies_in(book))
  expect centimes_of(sums.too_high) == model(book, bonds, cash, sign: 1)
  expect centimes_of(sums.too_low) == model(book, bonds, cash, sign: -1)
}

test "the agreed, different and open holdings make up the sample" (
  book: List<Answered>,
  plan: SmallPlan,
) {
  walks = walks_of(book, plan, plan)
  sums = Outcome.new(walks, replies_in(book))
  expect totals.of_walks(walks).sampled == Tally {
    count: sums.agreed.count + sums.different.count + sums.open.count,
    value: sums.agreed.value + sums.different.value + sums.open.value,
  }
}

test "differences in the other direction change no figure" (
  drawn: List<Answered>,
  plan: SmallPlan,
) {
  book = completed(drawn)
  walks = walks_of(book, plan, plan)
  both = Outcome.new(walks, replies_in(book))
  only_high = book.map(entry => Answered {
    ..entry,
    confirmed: entry.confirmed.map(amount => min(amount, entry.position.centimes)),
  })

  only_low = book.map(entry => Answered {
    ..entry,
    confirmed: entry.confirmed.map(amount => max(amount, entry.position.centimes)),
  })

  expect Outcome.new(walks, replies_in(only_high)).too_high == both.too_high
  expect Outcome.new(walks, replies_in(only_low)).too_low == both.too_low
}
