import ./fixtures { largest, line, replies_from_ann, walk }

test "a sampled holding is agreed, different or open, and a confirmed unsampled one is extra" {
  lines = [
    line("ann", "A", 5, hits: 1),
    line("ann", "B", 5, hits: 1),
    line("ann", "C", 5, hits: 1),
    line("ann", "D", 5, hits: 0),
    line("ann", "E", 5, hits: 0),
    line("ann", "F", 5, hits: 0),
    line("bo", "A", 5, hits: 1),
  ]
  answers = replies_from_ann([("A", 5), ("B", 0), ("D", 5), ("E", 6)])
  found = of_walks([walk(:positive, 1000, lines)], answers)
  expect found.map(one => "{one.holding.id} {one.status.name} {one.difference} {one.projected}")
    == [
      "A agreed 0.00 0.00",
      "B different 5.00 10.00",
      "C open 0.00 0.00",
      "D extra 0.00 0.00",
      "E extra -1.00 -1.00",
      "A open 0.00 0.00",
    ]
}

// The difference and its projection for a sampled holding, beside one that was hit so many times.
fn projection(value: Chf, confirmed: Chf, interval: Int, other_hits: Int = 0) -> (Chf, Chf) {
  stratum: sample.Stratum = if value > 0 {
    :positive
  } else if value < 0 {
    :negative
  } else {
    :zero
  }

  lines = [line("ann", "A", value, hits: 1), line("ann", "B", value, other_hits)]
  found = of_walks([walk(stratum, interval, lines)], replies_from_ann([("A", confirmed)]))
  (found[0].difference, found[0].projected)
}

test "a difference is scaled by the interval over the size, which is rounded up either way" {
  expect projection(3, 2, 1000) == (1, 3.34)
  expect projection(3, 4, 1000) == (-1, -3.34)
  expect projection(-3, -4, 1000) == (1, 3.34)
  expect projection(-3, -2, 1000) == (-1, -3.34)
  expect projection(2, -8, 1000) == (10, 50)
  expect projection(9.99, 9.98, 1000) == (0.01, 0.02)
}

test "a zero value's difference is multiplied by zero_every" {
  expect projection(0, 25, 3) == (-25, -75)
  expect projection(0, -0.01, 3) == (0.01, 0.03)
}

test "a large holding isn't scaled, and nor is one in a stratum with nothing unsampled" {
  expect projection(10, 9, 1000) == (1, 1)
  expect projection(-20, -19, 1000) == (-1, -1)
  expect projection(3, 2, 1000, other_hits: 1) == (1, 1)
  expect projection(0, 2, 3, other_hits: 1) == (-2, -2)
}

test "a projection is exact up to the largest total, and is refused above it" {
  expect projection(largest - 0.01, 0, Int.max_value()) == (largest - 0.01, largest)
  expect projection(0, 0.01, Int.max_value()) == (-0.01, -largest)
  expect projection(0, 0.02, 1 << 62) fails TooLarge {}
  expect projection(0.01, -largest + 0.01, Int.max_value()) fails TooLarge {}
}

test "a difference above the largest total is refused" {
  expect projection(-0.01, -largest - 0.01, 1) == (largest, largest)
  expect projection(0.01, -largest, 1) fails TooLarge {}
  expect projection(-0.01, largest, 1) fails TooLarge {}
  expect projection(largest, -largest - 0.01, 1) fails TooLarge {}
}
