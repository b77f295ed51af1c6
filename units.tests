test "a share is rounded once, after its fraction" {
  expect Share { days: 1, out_of: 2 }.of_price(1_000, 0.009) == 0  // and not half of 0.01
  expect Share { days: 1, out_of: 2 }.of_price(1_000, 0.01) == 0.01
  expect Share { days: 17, out_of: 30 }.of_price(20_000, 10) == 113.33
  expect Share { days: 15, out_of: 30 }.of_fee(0.01) == 0.01
  expect Share { days: 14, out_of: 30 }.of_fee(0.01) == 0
}

test "a price is rounded once, and half a cent rounds up" {
  expect price(1_234_567, 0.1825) == 225.31
  expect price(1_000, 0.005) == 0.01
  expect price(999, 0.005) == 0
  expect price(0, 1_000_000) == 0
}

test "a month of the largest readings can be priced at the largest rate" {
  expect price(32 * 96 * 10_000_000_000, 1_000_000) == 30_720_000_000_000_000
}
