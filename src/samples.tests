// Values that the tests of several modules share.
import time { Date }
import ./calendar { Calendar }

pub fn date(text: Str) -> Date { Date.parse(text) else panic("a test's date is valid") }

pub fn holidays() -> Calendar {
  calendar.parse(holidays_text) catch _ { panic("the sample calendar is valid") }
}

pub const holidays_text = """
  # Some of Brazil's bank holidays
  2027-02-08 Carnaval
  2027-02-09 Carnaval

  2027-03-26 Sexta-feira Santa
  2027-04-21 Tiradentes
  """
