import ./samples { deposit }

test "payments on one day make one deposit, and the days come in order" {
  payments = [deposit("2027-03-08", 1.50), deposit("2027-02-10", 2), deposit("2027-03-08", 0.25)]
  expect by_day(payments) == [deposit("2027-02-10", 2), deposit("2027-03-08", 1.75)]
}

expect by_day([]).is_empty()
