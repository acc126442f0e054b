// The calendar that the sample court supplies.
import time { Date }
import ./calendar { Calendar, Closure, Weekday }
import ./change_rules

pub fn supplied_calendar() -> Calendar { court_calendar(2026, 2028) }

pub fn court_calendar(first_year: time.Year, last_year: time.Year) -> Calendar {
  var closures = List<Closure>()
  for year in first_year..=last_year { closures.append(holidays_in(year)) }

  Calendar {
    first: day_of(first_year, 1, 1),
    last: day_of(last_year, 12, 31),
    closed_weekdays: [6, 7],
    closures,
  }
}

// Stretches a calendar to take in `year`, with the court's usual holidays on the days that it
// gains.
pub fn extended(court: Calendar, year: time.Year) -> Calendar {
  claim change_rules.is_longer_calendar(court, result, year)

  wider = court_calendar(min(court.first.year, year), max(court.last.year, year))
  gained = wider.closures.filter(closure => not court.knows(closure.day))
  Calendar { ..court, first: wider.first, last: wider.last, closures: court.closures + gained }
}

// Each of these is within the year, so calendars can be joined a year at a time.
pub fn holidays_in(year: time.Year) -> List<Closure> {
  var holidays: List<Closure> = [
    observed(day_of(year, 1, 1), "New Year’s Day"),
    Closure { day: on_or_after(day_of(year, 1, 15), 1), reason: "Martin Luther King Jr. Day" },
    Closure { day: on_or_after(day_of(year, 2, 15), 1), reason: "Presidents’ Day" },
    Closure { day: on_or_after(day_of(year, 5, 25), 1), reason: "Memorial Day" },
    observed(day_of(year, 6, 19), "Juneteenth"),
    observed(day_of(year, 7, 4), "Independence Day"),
    Closure { day: on_or_after(day_of(year, 9, 1), 1), reason: "Labor Day" },
    observed(day_of(year, 11, 11), "Veterans Day"),
    Closure { day: on_or_after(day_of(year, 11, 22), 4), reason: "Thanksgiving" },
    observed(day_of(year, 12, 25), "Christmas Day"),
    Closure { day: day_of(year, 12, 31), reason: "New Year’s Eve" },
  ]

  // A New Year's Day on a Saturday is observed on the Eve, which the year before has closed.
  holidays.retain(holiday => holiday.day.year == year)
  holidays
}

// A holiday on a Saturday closes the Friday before it, and one on a Sunday the Monday after.
fn observed(day: Date, reason: Str) -> Closure {
  shift = match day.weekday() {
    6 => -1
    7 => 1
    else => return Closure { day, reason }
  }

  Closure { day: day.plus_days(shift) else day, reason: "{reason} (observed)" }
}

fn on_or_after(day: Date, weekday: Weekday) -> Date {
  day.with_day(day.day + (weekday - day.weekday()).floor_mod(7))
}

fn day_of(year: time.Year, month: Int, day: Int) -> Date {
  Date.of(year, month, day) else panic("every year has this day")
}

test "the holidays of 2027 are where a wall calendar has them" {
  expect holidays_in(2027).map(holiday => "{holiday.day}") == [
    "2027-01-01", "2027-01-18", "2027-02-15", "2027-05-31", "2027-06-18", "2027-07-05",
    "2027-09-06", "2027-11-11", "2027-11-25", "2027-12-24", "2027-12-31",
  ]
}

test "no day is closed twice when New Year's Day is a Saturday" {
  days = court_calendar(2027, 2028).closures.map(closure => closure.day)
  expect Set.of(days).size == days.size
}

test "the holidays that go by weekday are in the right week, however the year starts" {
  for year in 2026..2054 {
    weeks = holidays_in(time.Year(year))
      .map(holiday => holiday.day)
      .filter(day => day.month is 2 | 5 | 9 or (day.month is 1 | 11 and day.day > 12))
      .map(
        day => (
          day.weekday(),
          if day.month == 5 { (31 - day.day) / 7 + 1 } else { day.day.ceil_div(7) },
        )
      )

    // May's week is counted from the end of the month.
    expect weeks == [(1, 3), (1, 3), (1, 1), (1, 1), (4, 4)]
  }
}
