test "the leftover centavos go where the contract says" {
  expect divide(100.01, 3, :first) == [33.35, 33.33, 33.33]
  expect divide(100.01, 3, :last) == [33.33, 33.33, 33.35]
  expect divide(100.01, 3, :spread) == [33.34, 33.34, 33.33]
}

test "with nothing left over, the placement makes no difference" {
  remainder = each(Remainder.all)
  expect divide(90, 3, remainder) == [30, 30, 30]
  expect divide(0.07, 1, remainder) == [0.07]
}

test "a sale may have fewer centavos than installments" {
  expect divide(0.02, 3, :last) == [0, 0, 0.02]
  expect divide(0.02, 3, :spread) == [0.01, 0.01, 0]
}
