import ./samples { date }

fn included(period: Period) -> List<Int> {
  [9, 10, 11, 12].filter(day => period.includes(Date { year: 2027, month: 2, day }))
}

test "a period includes both of its ends, and one that's left out is open" {
  (from, through) = (date("2027-02-10"), date("2027-02-11"))
  expect included(Period { from, through }) == [10, 11]
  expect included(Period { from }) == [10, 11, 12]
  expect included(Period { through }) == [9, 10, 11]
  expect included(Period {}) == [9, 10, 11, 12]
}

test "a period is one day only if that's both of its ends" {
  day = date("2027-02-10")
  expect Period { from: day, through: day }.is_only(day)
  expect not each(Period { from: day }, Period { through: day }, Period {}).is_only(day)
}
