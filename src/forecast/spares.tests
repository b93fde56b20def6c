test "with a long record, spares are the Poisson distribution's 95th percentile" {
  expect [0.0, 0.05, 0.06, 1.0, 10.0, 100.0, 1000.0, 1e6].map(mean => to_stock(mean, 1e12, 1 << 40))
    == [0, 0, 1, 3, 15, 117, 1052, 1_001_645]
}

test "a short record calls for more spares" {
  // With one past failure, the count is geometric: (10 / 11)^32 is the first power below 0.05.
  expect to_stock(10.0, 1.0, 100) == 31
}
