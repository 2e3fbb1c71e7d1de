// The days on which a bank makes deposits.
pub module

import time { Date }

const date_size = "2027-12-25".size
const digits = ascii_set("0123456789")

// Each holiday has a name, which may be empty.
pub data Calendar { holidays: Map<Date, Text> = Map() }

pub data InvalidLine { line_number: Int }

InvalidLine is Shown {
  fn text(self) -> LogLine {
    "line {@line_number} should start with a date, as in 2027-12-25 Natal, and have no other number that could be a day"
  }
}

// Reads a holiday from each line, as in "2027-12-25 Natal". Blank lines are skipped, and so are
// those that start with #. Of two holidays on one day, the first gives the name.
pub fn parse(text: Str) -> Calendar fails InvalidLine {
  spec lines = text.lines()

  // No holiday is lost: a date that's written anywhere outside a comment is kept.
  claim if succeeds {
    every line in lines { is_comment(line) or has_dates_of(result, line) }
  }

  // No holiday is made up.
  claim if succeeds {
    every date, _ in result.holidays {
      any line in lines { written_date(line.trim(), 0) == date }
    }
  }

  // A file is refused only for a bad line, and the line that's named is the first.
  claim fails == any line in lines { not is_valid(line) }
  claim if fails InvalidLine { line_number } {
    1 <= line_number <= lines.size
      and not is_valid(lines[line_number - 1])
      and every line in lines[..line_number - 1] { is_valid(line) }
  }

  var calendar = Calendar {}
  for index, raw_line in text.lines() {
    invariant every done in lines[..index] { is_valid(done) }
    invariant every done in lines[..index] { is_comment(done) or has_dates_of(calendar, done) }

    line = raw_line.trim()
    proof trim_keeps_dates(raw_line)
    if is_skipped(line) { continue }

    date = only_date(line) else fail InvalidLine { line_number: index + 1 }
    if not calendar.holidays.has(date) { calendar.holidays[date] = line[date_size..].trim() }
  }

  calendar
}

// An editor may show what follows a break on a line of its own, so it can't pass for a comment.
fn is_skipped(line: Str) -> Bool {
  line.is_empty() or (line.starts_with("#") and not has_line_break(line))
}

fn has_line_break(line: [u8]) -> Bool {
  line.any(byte => byte is '\n'..='\r')
    or ["\u{85}", "\u{2028}", "\u{2029}"].any(mark => line.contains(mark))
}

// Returns the date that's a line's first word, unless the line has a second. That one, as in
// "2027-02-08 (e 2027-02-09)", would pass for a name and be lost.
fn only_date(line: [u8]) -> Date? {
  claim result == if is_holiday_line(line) { written_date(line, 0) } else { none }

  if line.size > date_size and not line[date_size].is_space() { return none }

  for at in 1..line.size {
    if date_at(line, at) is not none { return none }
  }

  date = try date_at(line, 0)
  if may_have_other_day(line[date_size..], date) { none } else { date }
}

// A second day can be written in many ways, as in "a 09/02" or "e 9 de fevereiro". So of the
// numbers that could be one, a name may have only its own day, once, as in "1º de Maio".
fn may_have_other_day(name: [u8], date: Date) -> Bool {
  claim result == not has_only_own_day(name, date)

  // A name with no digits is never refused.
  claim if result { name.any(byte => byte.is_digit()) }

  var has_own_day = false
  for at in 0..name.size {
    invariant has_own_day == any done in 0..at { written_day(name, done) is not none }

    day = day_at(name, at) else continue
    if day != date.day or has_own_day { return true }
    has_own_day = true
  }

  false
}

// Returns the number that starts here, if it could be a day of the month.
fn day_at(name: [u8], at: Size) -> Int? {
  require at < name.size
  claim result == written_day(name, at)

  if at > 0 and name[at - 1].is_digit() { return none }

  end = name.skip(at, digits)
  is_thousands = name[end..].starts_with(".") and name.skip(end + 1, digits) == end + 4
  if end - at > 2 or is_thousands { return none }  // As in "1822" or "Lei 14.759".

  number = try name[at..end].parse_digits(10)
  if 1 <= number <= 31 { number } else { none }
}

fn date_at(line: [u8], at: Size) -> Date? {
  claim result == written_date(line, at)

  Date.parse(try line.slice(at, at + date_size))
}

// The claims read dates for themselves, so that a slip in `date_at` can't change them too.
spec fn written_date(line: [u8], at: Int) -> Date? {
  if 0 <= at <= line.size - 10 { time.parsed_date(line[at..at + 10]) } else { none }
}

// They read days for themselves too. A day is from 1 to 31, in one or two digits that have no other
// digit beside them, and aren't followed by a point and exactly three more.
spec fn written_day(name: [u8], at: Int) -> Int? {
  end = if is_number(name, at, at + 1) { at + 1 } else { at + 2 }
  if not is_number(name, at, end) { return none }
  if name.get(end) == '.' and is_number(name, end + 1, end + 4) { return none }

  number = value_of_digits(name[at..end], 10)
  if 1 <= number <= 31 { number } else { none }
}

// Whether `start..end` is a whole run of digits.
spec fn is_number(name: [u8], start: Int, end: Int) -> Bool {
  0 <= start < end <= name.size
    and (every at in start..end { name[at] is '0'..='9' })
    and name.get(start - 1) is not some('0'..='9')
    and name.get(end) is not some('0'..='9')
}

// Whether a day starts here that isn't the holiday's own, or isn't the name's first.
spec fn is_other_day(name: [u8], at: Int, date: Date) -> Bool {
  written_day(name, at) is some(day)
    and (day != date.day or any earlier in 0..at { written_day(name, earlier) is not none })
}

spec fn has_only_own_day(name: [u8], date: Date) -> Bool {
  every at in 0..name.size { not is_other_day(name, at, date) }
}

// A comment ends at any of Unicode's mandatory line breaks.
spec fn is_comment(line: [u8]) -> Bool {
  text = line.trim()
  text.starts_with("#")
    and (every byte in text { byte is not 0x0a..=0x0d })
    and not text.contains("\u{85}")
    and not text.contains("\u{2028}")
    and not text.contains("\u{2029}")
}

spec fn has_dates_of(calendar: Calendar, line: [u8]) -> Bool {
  every at in 0..line.size {
    if written_date(line, at) is some(date) { calendar.holidays.has(date) }
  }
}

spec fn is_holiday_line(line: [u8]) -> Bool {
  written_date(line, 0) is some(date)
    and (line.size == 10 or line[10].is_space())
    and has_only_own_day(line[10..], date)
    and every at in 1..line.size { written_date(line, at) is none }
}

spec fn is_valid(line: [u8]) -> Bool {
  line.trim().is_empty() or is_comment(line) or is_holiday_line(line.trim())
}

// The claim on lost holidays is about whole lines, and `parse` reads trimmed ones.
proof fn trim_keeps_dates(line: [u8]) {
  spec start = spaces_from(line, 0)

  claim every at in 0..line.size {
    if written_date(line, at) is some(date) { written_date(line.trim(), at - start) == date }
  }
}

pub fn Calendar.is_business_day(self, date: Date) -> Bool {
  date.weekday() <= 5 and not @holidays.has(date)
}

spec fn Calendar.is_closed(self, date: Date) -> Bool {
  date.weekday() is 6 | 7 or @holidays.has(date)
}

// Whether `moved` is the first business day on or after `date`.
pub spec fn Calendar.moves_to(self, date: Date, moved: Date) -> Bool {
  date.day_number() <= moved.day_number() and not @is_closed(moved) and every day: time.DayNumber {
    if date.day_number() <= day < moved.day_number() { @is_closed(Date.from_day_number(day)) }
  }
}

// Returns the first business day on or after `date`, or none if that's past the year 9999.
pub fn Calendar.business_day_from(self, date: Date) -> Date? {
  claim if result is some(moved) { @moves_to(date, moved) }
  claim if result is none {
    every day: time.DayNumber {
      if day >= date.day_number() { @is_closed(Date.from_day_number(day)) }
    }
  }

  claim never panics
  claim terminates

  var day = date.day_number()
  while not @is_business_day(Date.from_day_number(day)) { day = try time.DayNumber.of(day + 1) }

  Date.from_day_number(day)
}

// Every year has bank holidays, so a year with none listed was probably left out by mistake.
pub fn Calendar.covers(self, year: Int) -> Bool { @holidays.any((date, _) => date.year == year) }

pub fn Calendar.latest_holiday(self) -> Date? { @holidays.keys().max() }

// A calendar reaches to the end of the month of its latest holiday.
pub spec fn Calendar.reaches(self, date: Date) -> Bool {
  any holiday, _ in @holidays {
    holiday.year * 12 + holiday.month >= date.year * 12 + date.month
  }
}
