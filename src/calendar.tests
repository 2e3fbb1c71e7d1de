import random
import ./samples { date, holidays, holidays_text }

test "a business day stays where it is" {
  expect holidays().business_day_from(date("2027-02-05")) == date("2027-02-05")
}

test "a date moves past a weekend and the holidays that follow it" {
  closed = each("2027-02-06", "2027-02-07", "2027-02-08", "2027-02-09")
  expect holidays().business_day_from(date(closed)) == date("2027-02-10")
}

test "a date moves past a holiday and the weekend that follows it" {
  expect holidays().business_day_from(date("2027-03-26")) == date("2027-03-29")
}

test "there may be no business day left" {
  expect holidays().business_day_from(date("9999-12-31")) == date("9999-12-31")
  expect parse("9999-12-31").business_day_from(date("9999-12-31")) is none
}

test "comments and blank lines aren't holidays" {
  expect parse(holidays_text).holidays.size == 4
  expect parse("").holidays.is_empty()
}

test "holidays may be unsorted, repeated, unnamed or saved on Windows" {
  calendar = parse("\u{feff}2027-12-25\tNatal \r\n 2027-01-01\r\n2027-12-25 Christmas\r\n")
  expect calendar.holidays.keys() == [date("2027-12-25"), date("2027-01-01")]
  expect calendar.holidays.values() == ["Natal", ""]
}

test "a line with no date is refused, and not skipped" {
  line = each("25/12/2027 Natal", "2027-02-30", "Natal 2027-12-25", "2027-12-251")
  expect parse("2027-01-01\n\n{line}") fails InvalidLine { line_number: 3 }
}

test "a second date on a line is refused, and not taken for a name" {
  text = each("2027-02-08 to 2027-02-09 Carnaval", "2027-02-08 Carnaval\r2027-02-09 Carnaval")
  expect parse(text) fails InvalidLine { line_number: 1 }
}

test "a second date is refused whatever stands next to it" {
  (before, after) = each(("e ", ", Carnaval"), ("(", ")"), ("Carnaval;", ""), ("até\u{a0}", "."))
  expect parse("2027-02-08 {before}2027-02-09{after}") fails InvalidLine { line_number: 1 }
}

test "a second day is refused when it's written as Brazilians write it" {
  line = each("2027-02-08 a 09/02/2027 Carnaval", "2027-02-08 e 9 de fevereiro, Carnaval")
  expect parse(line) fails InvalidLine { line_number: 1 }
}

test "a second day after a comma is refused" {
  expect parse("2027-02-08 Carnaval, dias 8,9\n") fails InvalidLine { line_number: 1 }
}

test "a second day is refused whatever character is before or after it" {
  byte = u8(each(0..128))
  if byte.is_digit() or byte == '\n' { return }  // Those make a longer number, or another line.

  for name in ["dias 8{Char(byte)}9", "e{Char(byte)}9", "dias 9{Char(byte)}8"] {
    expect parse("2027-02-08 {name}") fails InvalidLine { line_number: 1 }
  }
}

// The ways in which someone might write a day in digits, on the line of another holiday.
fn spellings(day: Date, beside: Date) -> List<Text> {
  var written = List<Text>()
  for width in 1..=2 {
    (d, m) = (day.day.zero_pad(width), day.month.zero_pad(width))
    for mark in ["/", "-", ".", " ", "\u{2011}"] {
      written.push([d, m].join(mark))
      written.push([d, m, "{day.year}"].join(mark))
      written.push([d, m, "{day.year % 100}"].join(mark))
      written.push(["{day.year}", m, d].join(mark))
    }

    if day.day != beside.day {
      written += [d, "{d}º", "{d}/fev", "{d} de fevereiro de {day.year}"]
    }
  }

  written
}

test "a line with two days is refused, in each usual way to write the second" (seed: u64) {
  var rng = random.new(seed)
  first = date("2027-01-01").plus_days(rng.between(0, 800)) else never

  // The same day of another month or year is the likeliest to pass for the first.
  later = if rng.chance(0.5) {
    first.plus_days(rng.between(1, 40))
  } else {
    first.plus_months(rng.between(1, 12))
  }

  (before, after) =
    rng.choice([("a ", " Carnaval"), ("Carnaval (e ", ")"), ("e", "."), ("", "")]) else never
  for second in spellings(later else never, first) {
    expect parse("{first} {before}{second}{after}") fails InvalidLine { line_number: 1 }
  }
}

test "a name may have its own day, and numbers that can't be a day" {
  line = each(
    "2027-05-01 1º de Maio",
    "2027-07-09 Revolução de 32",
    "2027-01-25 25 de Janeiro, 473 anos de São Paulo",
    "2027-09-07 07 de Setembro de 1822",
    "2027-11-20 Consciência Negra, Lei 14.759/2023",
  )
  expect parse(line).holidays.entry_list().map(it => "{it.key} {it.value}") == [line]
}

test "a comment can't swallow the lines of a file that ends them with CR alone" {
  expect parse("# Feriados\r2027-02-08 Carnaval\r") fails InvalidLine { line_number: 1 }
}

test "nor can it swallow lines that end as a mainframe's or a word processor's do" {
  end = each("\u{85}", "\u{2028}", "\u{2029}", "\u{b}", "\u{c}")
  expect parse("# Feriados{end}2027-02-08 Carnaval{end}") fails InvalidLine { line_number: 1 }
}

test "a holiday can be commented out, and a name can have numbers" {
  calendar = parse(" # 2027-02-08 Carnaval\r\n2027-07-09 9 de Julho, Lei 9.497/1997")
  expect calendar.holidays == Map.of_pairs([(date("2027-07-09"), "9 de Julho, Lei 9.497/1997")])
}

test "a stray character on a line of its own is skipped only if it's a space or a #" {
  byte = u8(each(0..128))
  line = "{Char(byte)}"
  if byte.is_space() or byte == '#' {
    expect parse(line).holidays.is_empty()
  } else {
    expect parse(line) fails InvalidLine { line_number: 1 }
  }
}

test "a calendar covers only the years in which it lists a holiday" {
  expect holidays().covers(2027)
  expect not holidays().covers(2028)
}
