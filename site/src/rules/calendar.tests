import ./dates { date }
import ./holidays { court_calendar }

fn due(start: Str, allowance: Allowance) -> Text? {
  "{try court_calendar(2026, 2027).deadline(date(start).day_number(), allowance)}"
}

test "the day of service isn't counted" { expect due("2026-12-01", :days(14)) == "2026-12-15" }

test "a deadline moves past holidays and the weekend that follows them" {
  expect due("2026-12-17", :days(14)) == "2027-01-04"
}

test "court days leave out every closed day on the way" {
  expect due("2026-12-23", :court_days(5)) == "2027-01-04"
  expect due("2026-12-26", :court_days(1)) == "2026-12-28"
}

test "no deadline is guessed outside the calendar" {
  expect due("2027-12-16", :days(14)) == "2027-12-30"
  expect due("2027-12-17", :days(14)) is none
  expect due("2025-12-29", :court_days(5)) is none
  expect due("9999-12-31", :days(30)) is none
}

test "a court that never opens has no deadlines" {
  shut = Calendar { ..court_calendar(2026, 2026), closed_weekdays: [1, 2, 3, 4, 5, 6, 7] }
  expect shut.deadline(date("2026-03-02").day_number(), :days(1)) is none
}
