test "half a centavo goes where the rounding says" {
  expect portion(0.25, 1, 2, :half_up) == 0.13
  expect portion(0.25, 1, 2, :half_even) == 0.12
  expect portion(0.27, 1, 2, :half_even) == 0.14
  expect portion(0.27, 1, 2, :down) == 0.13
}

test "the largest amount doesn't overflow" {
  largest = Reais.units(Int.max_value())
  expect portion(largest, whole, whole, each(Rounding.all)) == largest
}
