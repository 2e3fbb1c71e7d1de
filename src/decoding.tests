// However a program decodes a contract or a record, it gets just what the command would.
import json { Json }
import random
import ./bank
import ./contract
import ./model
import ./record
import ./samples

// A program's own JSON, which has one of them as a part.
data Call<T> { parts: List<T> }

Call<T: Json> is Json

fn call_with(part: Str) -> Text { `{"parts": [PART]}`.replace("PART", part) }

fn expect_refused_directly<T: Json + Owned>(text: Str) {
  expect json.decode_strict<T>(text) fails json.Error(_)
  expect json.decode_strict<Call<T>>(call_with(text)) fails json.Error { path: "parts[0]", .. }
}

test "a fixed fee of 1.250 is refused in a contract that's decoded directly" {
  expect_refused_directly<contract.Contract>(samples.contract_with_fixed_fee("1.250"))
}

test "a deposit of 1.250 is refused in a record that's decoded directly" {
  expect_refused_directly<record.Record>(
    `{"deposits": [{"date": "2027-01-20", "amount": 1}, {"date": "2027-02-10", "amount": 1.250}]}`
  )
}

fn decoded_every_way<T: Json + Owned + Copy>(text: Str) -> List<T?> {
  call = call_with(text)
  [
    json.try_decode<T>(text),
    json.decode<T>(text) catch _ { none },
    json.decode_strict<T>(text) catch _ { none },
    json.decode<Call<T>>(call).parts[0] catch _ { none },
    json.parse(call).at("parts").item(0).decode<T>() catch _ { none },
    json.parse(call).tree().at("parts").item(0).decode<T>() catch _ { none },
    json.parse(call).at("parts").item(0).raw().decode<T>() catch _ { none },
  ]
}

const value_ends = ascii_set(",}")

// Returns the JSON as it is, and with one member changed in each of several ways. The member is
// found by its colon, and not by its name, so that one that's added later is tried too.
fn with_changes(text: Str, seed: u64) -> List<Text> {
  var rng = random.stream(seed, 4)
  colons = List.filled_by(text.size, at => at).filter(at => text[at] == ':')
  colon = rng.choice(colons) else never
  (name, rest) = (text[..colon], text[colon + 1..])
  misspelled = "{name.trim_suffix(`"`)}x\":{rest}"
  if rest.starts_with("[") or rest.starts_with("\{") { return [text, misspelled] }

  after = rest[(rest.find_in(value_ends) else never)..]
  thousands = "{rng.between(1, 999)}.{rng.between(0, 99).zero_pad(2)}0"
  values: List<Text> = [thousands, json.quote(thousands), "0.500", "1.2500", "null", "-1"]
  [text, misspelled] + values.map(value => "{name}:{value}{after}")
}

test "a contract is decoded as it's parsed, or refused if it isn't" (seed: u64) {
  terms = model.rebuilt(model.busy_case(seed)).contract
  expect contract.parse(json.encode(terms)) == terms
  for text in with_changes(json.encode(terms), seed) {
    parsed: contract.Contract? = contract.parse(text) catch _ { none }
    for decoded in decoded_every_way<contract.Contract>(text) { expect decoded == parsed }
  }
}

test "a record is decoded as it's parsed, or refused if it isn't" (seed: u64) {
  recorded = bank.keep_books(model.busy_bundle(seed), seed).record
  expect record.parse(json.encode(recorded)) == recorded
  for text in with_changes(json.encode(recorded), seed) {
    parsed: record.Record? = record.parse(text) catch _ { none }
    for decoded in decoded_every_way<record.Record>(text) { expect decoded == parsed }
  }
}

// These values have every field, so one that's lost on its way through `Written` would show.
test "any contract is read back as it was written" (terms: contract.Contract) {
  expect contract.parse(json.encode(terms)) == terms
}

test "any record is read back as it was written" (recorded: record.Record) {
  expect record.parse(json.encode(recorded)) == recorded
}
