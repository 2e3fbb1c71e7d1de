import ./samples { early, four_sales, sales_text }

const good = "B2;2027-01-11;250,00;1;"

test "each line is a sale, in the file's order" { expect parse(sales_text) == four_sales() }

test "CR LF, a byte-order mark, blank lines and spaces are allowed" {
  loose = sales_text.replace(" ", "  ").replace(";", " ;\t").replace("\n", " \r\n \r\n ")
  expect parse("\u{feff}" + each("", "\r\n") + loose) == four_sales()
}

test "a request may be for a range" {
  expect parse("{header}\na_1;2027-01-07;5;3;2-3:2027-01-20")[0].early
    == [early(2, 3, "2027-01-20")]
}

test "the header is required" {
  first =
    each(good, "id;date;amount;installments", "{header};", "id;amount;date;installments;early")
  expect parse("\n{first}\n{good}") fails :bad_line(2, :header)
}

fn expect_refused(line: Str, mistake: Mistake) {
  _ = parse("{header}\n{good}\n\n{line}\nanother bad line") catch refusal {
    expect refusal == :bad_line(4, mistake)
    return
  }

  expect false
}

test "the first bad line is refused by its number, which counts blank lines" {
  expect_refused("A;2027-01-11;250,00;1", :fields)
  expect_refused("A;2027-01-11;250,00;1;;", :fields)
  expect_refused("A;2027-01-11;250,00;1;\rB;2027-01-11;250,00;1;", :fields)
  expect_refused("A;2027-02-30;250,00;1;", :date)
  expect_refused("A;2027-01-11;0;1;", :amount)
  expect_refused("A;2027-01-11;250,00;0;", :installments)
  expect_refused("A;2027-01-11;250,00;2;1:2027-01-20,2:2027-01-20", :early)
  expect_refused("A;2027-01-11;250,00;2;1:2027-01-20 2", :early)
  expect_refused(header, :date)
}

test "a refusal says how to write the header, an id or an amount" {
  expect Mistake.header.message == "expected the header id;date;amount;installments;early"
  expect Mistake.id.message == "the id must be one or more ASCII letters, digits, - or _"
  expect Mistake.amount.message
    == "the amount must be above zero, and written like 1234.56, 1234,56 or 1.234,56"
}

test "an id has only ASCII letters, digits, hyphens and underscores" {
  expect_refused(each("", "A 1", `"A"`, "ç", "#A", "A.1") + ";2027-01-11;250,00;1;", :id)
}

test "an amount that could be thousands is refused" {
  expect_refused("A;2027-01-11;{each("1.000", "1,000")};1;", :amount)
}

test "ids are matched exactly" {
  expect_refused(" B2 ;2027-01-12;5;2;", :repeated_id)
  expect parse("{header}\n{good}\n{good.lower_ascii()}").size == 2
}

test "a file with no sales is refused" {
  expect parse(each("", "\u{feff}", header, "{header}\n \n")) fails :no_sales
}

test "the total has to fit" {
  nearly_full = "{header}\nA;2027-01-11;92233720368547758.06;1;\n"
  expect parse("{nearly_full}B;2027-01-11;0,01;1;").size == 2
  expect parse("{nearly_full}B;2027-01-11;0,02;1;") fails :total_too_large
}
