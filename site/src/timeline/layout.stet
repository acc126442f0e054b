// Works out what a timeline shows, and where.
import time { Date }
import ../rules/agenda
import ../rules/calendar { Calendar }
import ../rules/case_file { Case }
import ../rules/dates
import ../rules/paper { Paper }
import ../rules/roster { Party, Person, Roster }

// The days that a timeline covers, both ends included. Each is as wide as the next.
pub data Scale { first: Date, last: Date } where first <= last

pub fn Scale.days(self) -> Int { time.days_between(@first, @last) + 1 }

// How far along a day begins, in percent.
pub fn Scale.start_of(self, day: Date) -> F64 { @width(time.days_between(@first, day)) }

pub fn Scale.middle_of(self, day: Date) -> F64 { @start_of(day) + @width(1) / 2.0 }

pub fn Scale.width(self, days: Int) -> F64 { F64(days) * 100.0 / F64(@days()) }

// The shortest scale that has all of these days, with a margin at each end.
pub fn scale_around(days: [Date], before: Int, after: Int) -> Scale {
  require days.size > 0 and before >= 0 and after >= 0

  sorted = days.sorted_by(day => day.day_number())
  (first, last) = (sorted[0], sorted[sorted.size - 1])
  Scale { first: first.plus_days(-before) else first, last: last.plus_days(after) else last }
}

// It begins ten days before the paper, where a recent change of lawyer will show.
pub fn scale_for_paper(case: Case, paper: Paper) -> Scale {
  var days = paper.deliveries.map(delivery => delivery.day)
  days.extend([paper.dated, paper.dated.plus_days(7) else paper.dated])
  for party in case.people.parties {
    if agenda.duty_of(case, paper, party)?.reply is some(:due(day)) { days.push(day) }
  }

  scale_around(days, before: 10, after: 2)
}

// It has `day`, and each day on which someone joined or left the case or a lawyer began or stopped.
pub fn scale_for_case(people: Roster, day: Date) -> Scale {
  periods =
    people.parties.flat_map(party => party.engagements.map(it => it.period) + [party.in_case])
  var days = periods.flat_map(period => [period.from, period.through else period.from])
  days.push(day)
  scale_around(days, before: 0, after: 30)
}

// A run of days on which a party is served through the same people.
pub data Stretch { from: Date, through: Date, recipients: List<Person> }

pub fn stretches(party: Party, from: Date, through: Date) -> List<Stretch> {
  var changes: List<Date> = [from]
  for engagement in party.engagements {
    changes.push(engagement.period.from)
    if engagement.period.through?.plus_days(1) is some(day) { changes.push(day) }
  }

  var found = List<Stretch>()
  for day in changes.filter(it => from <= it and it <= through).sorted_by(it => it.day_number()) {
    recipients = party.recipients(day)
    if edit found.last() is some(previous) {
      if previous.recipients == recipients { continue }
      previous.through = day.plus_days(-1) else panic("an earlier stretch has an earlier day")
    }

    found.push(Stretch { from: day, through, recipients })
  }

  found
}

// Past this many days, single days are too narrow to shade.
const most_shaded_days = 180

pub fn closed_days(court: Calendar, scale: Scale) -> List<Date> {
  if scale.days() > most_shaded_days { return [] }
  scale.first.through(scale.last).filter(day => court.knows(day) and not court.is_open(day))
}

pub data Tick { day: Date, label: Text }

const most_ticks = 6

// Mondays on a short scale, and the firsts of months on a long one.
pub fn ticks(scale: Scale) -> List<Tick> {
  is_short = scale.days() <= most_shaded_days
  step = scale.days().ceil_div(most_ticks * if is_short { 7 } else { 30 })
  start = if is_short { scale.first.monday() } else { scale.first.with_day(1) }

  var found = List<Tick>()
  for at in 0..=most_ticks {
    day = (if is_short { start.plus_days(at * step * 7) } else { start.plus_months(at * step) })
      else break

    // A label is centered on its day, so one at either edge would be cut off.
    if 4.0 <= scale.middle_of(day) <= 96.0 {
      found.push(Tick {
        day,
        label: if is_short { dates.month_and_day(day) } else { dates.month_and_year(day) },
      })
    }
  }

  found
}
