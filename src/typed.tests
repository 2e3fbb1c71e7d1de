import ./samples { Group, early }
import ./wording

test "an amount may have a decimal point or a decimal comma" {
  expect TypedAmount.read(each("1234.50", "1234,50", "1234,5", "1.234,50"))?.amount == 1234.50
  expect TypedAmount.read(each("1000000", "1.000.000,00"))?.amount == 1_000_000
}

test "any amount is read to the centavo, in each of its forms" (amount: SaleAmount) {
  whole = amount.units / 100
  centavos = (amount.units % 100).zero_pad(2)
  expect TypedAmount.read("{whole}.{centavos}")?.amount == amount
  expect TypedAmount.read("{whole},{centavos}")?.amount == amount
  expect TypedAmount.read(wording.reais(amount).trim_prefix("R$ "))?.amount == amount
}

test "an amount that could be misread is refused" {
  expect TypedAmount.read(each("1.000", "1,000", "1,234.50", "12.34,50", "1.000.000", "1e3"))
    is none
}

test "no amount that looks like thousands is read as a few reais" (thousands: Group, units: Group) {
  for mark in [".", ","] {
    expect TypedAmount.read("{thousands}{mark}{units.zero_pad(3)}") is none
  }
}

test "an amount has to be a number above zero that fits" {
  expect TypedAmount.read(each("", ",5", "5,", "0", "0,00", "-5", "92233720368547758.08")) is none
}

test "a request names one installment or a range" {
  expect TypedRequest.read("3:2027-01-20")?.request == early(3, 3, "2027-01-20")
  expect TypedRequest.read("2-12:2027-01-20")?.request == early(2, 12, "2027-01-20")
}

test "a malformed request is refused" {
  expect TypedRequest.read(each("3", "3:", "3:20/01/2027")) is none
  expect TypedRequest.read(each("", "0", "3-2", "2-", "1,2") + ":2027-01-20") is none
}
