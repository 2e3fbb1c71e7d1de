import ./bank
import ./comparison
import ./model
import ./samples { Group, deposit, record_text }

fn refusal(text: Str) -> Text {
  _ = parse(text) catch e { return "{e}" }
  "accepted"
}

test "a record may have every figure, or only a few" {
  expect parse(record_text).deposits
    == [deposit("2027-01-20", 620.12), deposit("2027-02-10", 323.37)]
  expect parse(`{"installments": [{"number": 1, "fee": 2.50}]}`)
    == Record { installments: [Line { number: 1, fee: 2.50 }] }
}

test "a record with nothing to compare is refused" {
  expect refusal("\{}").contains(`needs "installments" or "deposits"`)
}

test "any one figure, on any installment, makes a record valid" {
  name = each(comparison.Step.all).name
  value = if name.ends_with("_on") { `"2027-02-10"` } else { "0" }
  text = `{"installments": [{"number": 1}, {"number": 2, "NAME": VALUE}]}`
  expect refusal(text.replace("NAME", name).replace("VALUE", value)) == "accepted"
}

test "a misspelled, negative or too precise figure is refused" {
  expect refusal(record_text.replace(`"net"`, `"nett"`)).contains("nett")
  expect refusal(record_text.replace("10.08", "-10.08"))
    == `"installments[1].discount": can't be negative`
  expect refusal(record_text.replace("10.08", "10.081")).contains("installments[1].discount")
}

// Cuts a record's JSON around each amount. They're found by their two decimal places, and not by
// their names, so that one that's added later is tried too.
fn around_amounts(text: Str) -> List<(Text, Text)> {
  var cuts = List<(Text, Text)>()
  for at, byte in text.bytes {
    if byte == '.' and not text[at + 3].is_digit() {
      cuts.push((text[..at].cut_last(':').0 + ":", text[at + 3..]))
    }
  }

  cuts
}

test "no amount in a record may look like thousands" (seed: u64, thousands: Group, units: Group) {
  recorded = bank.keep_books(model.rebuilt(model.busy_case(seed)), seed).record
  written = "{thousands}.{units.zero_pad(3)}"
  for (before, after) in around_amounts(json.encode(recorded)) {
    name = before.trim_suffix(`":`).cut_last('"').1 else never
    for quote in ["", `"`] {
      expect refusal("{before}{quote}{written}{quote}{after}")
        .contains("].{name}\": has three digits")
    }
  }
}

fn second_deposit(amount: Str) -> Text {
  `{"deposits": [{"date": "2027-01-20", "amount": 1}, {"date": "2027-02-10", "amount": AMOUNT}]}`.replace(
    "AMOUNT",
    amount,
  )
}

test "three digits after the point are refused however they're written" {
  amount = each("0.000", "-0.000", "1.251", "1250.000", "1.250e0", `"1\u002e25\u0030"`)
  expect refusal(second_deposit(amount)).starts_with(`"deposits[1].amount": has three digits`)
}

test "an amount that could mean thousands is named before any other mistake in a record" {
  text = `{"installments": [{"sale": null, "nett": 1}], "deposits": [{"amount": 1.250}]}`
  expect refusal(text).starts_with(`"deposits[0].amount": has three digits`)
}

test "an amount may have fewer or more digits after its point" {
  quote = each("", `"`)
  (written, centavos) =
    each(("1250", 125_000), ("1250.00", 125_000), ("1.2", 120), ("1.25", 125), ("1.2500", 125))
  listed = parse(second_deposit("{quote}{written}{quote}")).deposits else never
  expect listed[1].amount.units == centavos
}

test "an exponent doesn't count as digits after the point" {
  expect parse(second_deposit("1.2e3")) == parse(second_deposit("1200"))
}

test "a percentage may have three digits after its point" {
  expect parse(record_text.replace("2.99", "2.990").replace("1.99", `"1.990"`))
    == parse(record_text)
}

test "a figure that's given twice is refused, so that neither goes unchecked" {
  expect refusal(`{"installments": [{"number": 1, "fee": 1, "fee": 9.97}]}`).contains("fee")
}

test "a statement can't list a deposit after its own end" {
  text = `{"deposits": [{"date": "2027-01-20", "amount": 1}], "deposits_through": "END"}`
  expect refusal(text.replace("END", "2027-01-20")) == "accepted"
  expect refusal(text.replace("END", "2027-01-19")).contains("has a deposit after")
}

test "a statement can't list a deposit before its own start" {
  text = `{"deposits": [{"date": "2027-01-20", "amount": 1}], "deposits_from": "START"}`
  expect refusal(text.replace("START", "2027-01-20")) == "accepted"
  expect refusal(text.replace("START", "2027-01-21")) == `has a deposit before "deposits_from"`
}

test "a period may be one day, but can't end before it starts" {
  list = each(`"deposits": []`, `"installments": [{"number": 1, "fee": 1}]`)
  text = `{LIST, "deposits_from": "2027-01-20", "deposits_through": "END"}`.replace("LIST", list)
  expect refusal(text.replace("END", "2027-01-20")) == "accepted"
  expect refusal(text.replace("END", "2027-01-19"))
    == `has a "deposits_through" that's before its "deposits_from"`
}

test "deposits that are too large to add up are refused" {
  huge = record_text.replace("620.12", "92233720368547758.07")
  expect refusal(huge) == `"deposits": add up to too much`
}

test "a sale is named by its id, as text" {
  named = `{"installments": [{"sale": ID, "number": 1, "fee": 1}]}`
  expect parse(named.replace("ID", `"17"`)).installments == [Line { sale: "17", number: 1, fee: 1 }]
  expect refusal(named.replace("ID", each("17", "null", `""`, `"A 17"`, `"\u001b[J"`)))
    .starts_with(`"installments[0].sale": `)
}

test "a bad id gets the same hint as it does in a sales file" {
  expect refusal(`{"installments": [{"sale": "A 17", "number": 1, "fee": 1}]}`)
    == `"installments[0].sale": ` + payout.id_hint
}

test "a sale's id isn't a figure" {
  expect refusal(`{"installments": [{"sale": "A17", "number": 1}]}`).contains("has no figure")
}
