// These starts were worked out with Python's hashlib.
test "a key always gives the same start" {
  expect Stride.from_key("abc", 1000).start == 966
  expect Stride.from_key("2026|Cash|positive", 10_000_000).start == 9819593
  expect Stride.from_key("Zürich", Int.max_value()).start == 3968393355325739484
  expect Stride.from_key("abc", 1).start == 1
}

test "a point on a boundary belongs to the span that ends there" {
  stride = Stride { start: 30, interval: 100 }
  expect stride.hits(0, 29) == 0
  expect stride.hits(29, 30) == 1
  expect stride.hits(30, 129) == 0
  expect stride.hits(30, 330) == 3
  expect stride.point_after(29) == 30
  expect stride.point_after(30) == 130
}

test "the chance of being hit is in proportion to size" {
  low = each(0..25)
  size = each(0..=10)
  var hitting_starts = 0
  for start in 1..=10 {
    stride = Stride { start, interval: 10 }
    if stride.hits(low, low + size) > 0 { hitting_starts += 1 }
  }

  expect hitting_starts == size
}

test "different keys spread the start evenly" {
  var counts = [0; 10]
  for seed in 0..2000 { counts[Stride.from_key("{seed}", 10).start - 1] += 1 }
  expect counts.all(count => 150 <= count <= 250)
}
