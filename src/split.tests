fn lopsided(training: (Int, Int), held_back: (Int, Int)) -> Bool {
  is_lopsided(
    Tally { claims: training.0, trips: training.1 },
    Tally { claims: held_back.0, trips: held_back.1 },
  )
}

test "a part has to be off by more than 30, unrounded" {
  expect not lopsided((60, 100), (0, 100)) and not lopsided((0, 100), (60, 100))
  expect lopsided((61, 100), (0, 100)) and lopsided((0, 100), (61, 100))
  expect not lopsided((150, 800), (0, 200)) and lopsided((151, 800), (0, 200))
}

test "either part counts, if it's off by more than a quarter of its share" {
  (claims, expected) = each((149, true), (150, false), (250, false), (251, true))
  small = (claims, 2000)
  large = (1000 - claims, 8000)
  expect lopsided(large, small) == expected and lopsided(small, large) == expected
}

test "the largest counts don't overflow" {
  many = 1 << 40
  expect lopsided((0, many), (many, many)) and not lopsided((many, many), (many, many))
}
