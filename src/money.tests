test parse {
  "0"                    => 0
  "-0.00"                => 0
  "1234.5"               => 1234.50
  "-20"                  => -20
  "1'234'567.89"         => 1_234_567.89
  "-1’234.05"            => -1234.05
  "92233720368547758.07" => 92_233_720_368_547_758.07
}

test "an unclear amount is refused" {
  text = each(
    "",
    "-",
    "--1",
    "1,50",
    "1.500",
    "1.23E+11",
    "1e3",
    "12'34",
    "'123",
    "1234'567",
    ".5",
    "1.",
    "CHF 5",
    "1 000",
    "92233720368547758.08",
  )
  expect parse(text) is none
}

test for_people {
  0            => "0.00"
  -999.9       => "-999.90"
  -1_234_567.8 => "-1'234'567.80"
}

test "an amount reads back as it was written" (amount: Chf) {
  expect parse(for_people(amount)) == amount
  expect parse(amount.text()) == amount
}
