// The days that a bank's statement speaks for.
pub module

import time { Date }

// It includes both of its ends, and an end that's left out is open.
pub data Period { from: Date? = none, through: Date? = none }

pub fn Period.includes(self, date: Date) -> Bool {
  not @starts_after(date) and not @ends_before(date)
}

pub fn Period.starts_after(self, date: Date) -> Bool { @from is some(first) and date < first }

pub fn Period.ends_before(self, date: Date) -> Bool { @through is some(last) and last < date }

pub fn Period.ends_before_it_starts(self) -> Bool { @from is some(first) and @ends_before(first) }

pub fn Period.is_only(self, date: Date) -> Bool { @from == date and @through == date }
