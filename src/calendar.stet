// The days on which a bank makes deposits.
import time { Date }

// Each holiday has a name, which may be empty.
pub data Calendar { holidays: Map<Date, Text> = Map() }

pub data InvalidLine { line_number: Int }

InvalidLine is Shown {
  fn text(self) -> LogLine {
    "line {@line_number} should have one date, at its start, as in 2027-12-25 Natal"
  }
}

// Reads a holiday from each line, as in "2027-12-25 Natal". Blank lines are skipped, and so are
// those that start with #. Of two holidays on one day, the first gives the name.
pub fn parse(text: Str) -> Calendar {
  var calendar = Calendar {}
  for index, raw_line in text.trim_prefix("\u{feff}").lines() {
    line = raw_line.trim()
    if line.is_empty() or line.starts_with("#") { continue }

    first_word = line.words().first() else panic("the line isn't blank")
    date = Date.parse(first_word) else fail InvalidLine { line_number: index + 1 }
    name = line[first_word.size..].trim()

    // A second date, as in "2027-02-08 to 2027-02-09", would pass for a name and be lost.
    if name.words().any(word => Date.parse(word) is not none) {
      fail InvalidLine { line_number: index + 1 }
    }

    if not calendar.holidays.has(date) { calendar.holidays[date] = name }
  }

  calendar
}

pub fn Calendar.is_business_day(self, date: Date) -> Bool {
  date.weekday() <= 5 and not @holidays.has(date)
}

spec fn Calendar.is_closed(self, date: Date) -> Bool {
  date.weekday() is 6 | 7 or @holidays.has(date)
}

// Whether `moved` is the first business day on or after `date`.
pub spec fn Calendar.moves_to(self, date: Date, moved: Date) -> Bool {
  date.day_number() <= moved.day_number() and not @is_closed(moved) and every day: time.DayNumber {
    if date.day_number() <= day < moved.day_number() { @is_closed(Date.from_day_number(day)) }
  }
}

// Returns the first business day on or after `date`, or none if that's past the year 9999.
pub fn Calendar.business_day_from(self, date: Date) -> Date? {
  claim if result is some(moved) { @moves_to(date, moved) }

  var day = date.day_number()
  while not @is_business_day(Date.from_day_number(day)) { day = try time.DayNumber.of(day + 1) }

  Date.from_day_number(day)
}

// Every year has bank holidays, so a year with none listed was probably left out by mistake.
pub fn Calendar.covers(self, year: Int) -> Bool { @holidays.any((date, _) => date.year == year) }
