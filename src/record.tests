import ./samples { deposit, record_text }

fn refusal(text: Str) -> Text {
  _ = parse(text) catch e { return "{e}" }
  "accepted"
}

test "a record may have every figure, or only a few" {
  expect parse(record_text).deposits
    == [deposit("2027-01-20", 620.12), deposit("2027-02-10", 323.37)]
  expect parse(`{"installments": [{"number": 1, "fee": 2.50}]}`)
    == Record { installments: [Line { number: 1, fee: 2.50 }] }
}

test "a record with nothing to compare is refused" {
  expect refusal("\{}").contains(`needs "installments" or "deposits"`)
}

test "a misspelled, negative or too precise figure is refused" {
  expect refusal(record_text.replace(`"net"`, `"nett"`)).contains("nett")
  expect refusal(record_text.replace("10.08", "-10.08"))
    == `"installments[1].discount": can't be negative`
  expect refusal(record_text.replace("10.08", "10.081")).contains("installments[1].discount")
}

test "a figure that's given twice is refused, so that neither goes unchecked" {
  expect refusal(`{"installments": [{"number": 1, "fee": 1, "fee": 9.97}]}`).contains("fee")
}

test "a statement can't list a deposit after its own end" {
  deposits = `{"deposits": [{"date": "2027-01-20", "amount": 1}], "deposits_through": `
  expect refusal(deposits + `"2027-01-20"}`) == "accepted"
  expect refusal(deposits + `"2027-01-19"}`).contains("has a deposit after")
}

test "deposits that are too large to add up are refused" {
  huge = record_text.replace("620.12", "92233720368547758.07")
  expect refusal(huge) == `"deposits": add up to too much`
}
