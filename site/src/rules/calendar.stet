// The court's calendar, and the counting of days on it.
import time { Date }

// Monday is 1 and Sunday is 7.
pub type Weekday = Int where 1 <= it <= 7

pub data Closure { day: Date, reason: Text }

// Nothing is known about the days before `first` or after `last`, so no deadline is put on one.
pub data Calendar {
  first: Date,
  last: Date,
  closed_weekdays: List<Weekday>,
  closures: List<Closure>,
}

pub type DayCount = Int where 1 <= it <= 365

// How long there is to reply. Court days are those on which the court is open.
pub type Allowance = days(DayCount) | court_days(DayCount)

pub fn Calendar.knows(self, day: Date) -> Bool { @first <= day and day <= @last }

pub fn Calendar.is_open(self, day: Date) -> Bool {
  @knows(day)
    and not @closed_weekdays.has(day.weekday())
    and @closures.all(closure => closure.day != day)
}

pub fn Calendar.closure_on(self, day: Date) -> Closure? {
  @closures.first_where(closure => closure.day == day)
}

// The last day to reply, for a period that begins on the day after `start`. It's none if that
// can't be told from this calendar. `start` is a day's number, as are the days in the claims.
pub fn Calendar.deadline(self, start: Int, allowance: Allowance) -> Date? {
  claim if result is some(due) { is_deadline(self, start, allowance, due.day_number()) }
  claim if result is none { is_off_calendar(self, start, allowance) }

  // Nobody is ever told to reply on a day when the doors are shut, or before their time is up.
  claim if result is some(due) {
    @first <= due
      and due <= @last
      and not @closed_weekdays.has(due.weekday())
      and (every closure in @closures { closure.day != due })
  }

  claim if result is some(due) and allowance is :days(count) { due.day_number() >= start + count }

  match allowance {
    :days(count) => @nth_open_day(start + count, 1)
    :court_days(count) => @nth_open_day(start + 1, count)
  }
}

// This day if the court is open on it, or else the next that it is. It's none if that can't be
// told from this calendar.
pub fn Calendar.first_open_day(self, from: Date) -> Date? {
  claim every day: Date { is_first_open_day(self, from, day) == (result == day) }

  found = @nth_open_day(from.day_number(), 1)
  prove every day: Date { is_first_open_day(self, from, day) == (found == day) } by {
    // The first open day is the deadline of a single day's allowance from the day before.
    if is_first_open_day(self, from, day) {
      other = (found else day).day_number()
      deadline_is_unique(self, from.day_number() - 1, :days(1), day.day_number(), other)
    }
  }

  found
}

// Counts open days, beginning with `from` itself.
fn Calendar.nth_open_day(self, from: Int, count: DayCount) -> Date? {
  if from < @first.day_number() { return none }

  var passed = 0
  for number in from..=@last.day_number() {
    invariant passed == open_days(self, from, number) and passed < count

    day = Date.from_day_number(number)
    if @is_open(day) {
      passed += 1
      if passed == count { return day }
    }
  }

  none
}

// The rest of this file says what a deadline is, for the claims above.

pub spec fn is_court_day(calendar: Calendar, number: Int) -> Bool {
  calendar.first.day_number() <= number <= calendar.last.day_number()
    and not calendar.closed_weekdays.has(Date.from_day_number(number).weekday())
    and (every closure in calendar.closures { closure.day != Date.from_day_number(number) })
}

// How many court days there are from `from` up to, but not including, `to`.
pub spec fn open_days(calendar: Calendar, from: Int, to: Int) -> Int {
  decreases max(0, to - from)

  if to <= from { return 0 }
  open_days(calendar, from, to - 1) + if is_court_day(calendar, to - 1) { 1 } else { 0 }
}

// A day before the calendar's first may have been open, so it can't be passed over as closed.
pub spec fn is_deadline(calendar: Calendar, start: Int, allowance: Allowance, due: Int) -> Bool {
  first = calendar.first.day_number()
  is_court_day(calendar, due) and match allowance {
    :days(count) => first <= start + count <= due and open_days(calendar, start + count, due) == 0
    :court_days(count) =>
      first <= start + 1 <= due and open_days(calendar, start + 1, due) == count - 1
  }
}

pub spec fn is_first_open_day(calendar: Calendar, from: Date, day: Date) -> Bool {
  calendar.first <= from <= day
    and is_court_day(calendar, day.day_number())
    and open_days(calendar, from.day_number(), day.day_number()) == 0
}

// The days to be looked at begin before the calendar does, or it runs out of open ones.
pub spec fn is_off_calendar(calendar: Calendar, start: Int, allowance: Allowance) -> Bool {
  (first, end) = (calendar.first.day_number(), calendar.last.day_number() + 1)
  match allowance {
    :days(count) => start + count < first or open_days(calendar, start + count, end) == 0
    :court_days(count) => start + 1 < first or open_days(calendar, start + 1, end) < count
  }
}

// The definitions above leave no choice: a deadline is on the calendar, and no other day is one.
pub proof fn deadline_is_unique(
  calendar: Calendar,
  start: Int,
  allowance: Allowance,
  due: Int,
  other: Int,
) {
  require is_deadline(calendar, start, allowance, due)
  claim not is_off_calendar(calendar, start, allowance)
  claim if is_deadline(calendar, start, allowance, other) { other == due }

  from = if allowance is :days(count) { start + count } else { start + 1 }
  court_day_is_counted(calendar, from, due, calendar.last.day_number() + 1)

  // Of two different court days, the later has more open days before it.
  court_day_is_counted(calendar, from, min(due, other), max(due, other))
}

proof fn court_day_is_counted(calendar: Calendar, from: Int, day: Int, to: Int) {
  claim if from <= day < to and is_court_day(calendar, day) {
    open_days(calendar, from, day) < open_days(calendar, from, to)
  }

  decreases max(0, to - day)

  if day + 1 < to { court_day_is_counted(calendar, from, day, to - 1) }
}
