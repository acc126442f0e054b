// Says how a party was served, and shows the working behind its deadline.
import time { Date }
import ../rules/calendar { Calendar }
import ../rules/dates
import ../rules/paper { Delivery, Paper }
import ../rules/roster { Party, Roster }
import ../rules/service { Reply, Service }
import ./names

pub fn how_served(people: Roster, delivery: Delivery) -> Text {
  route = match delivery.to {
    :party(_) => "directly"
    :lawyer(_) => "through {names.person(people, delivery.to)}"
  }

  "Served {route}, {delivery.method.phrase} on {dates.month_and_day(delivery.day)}."
}

pub fn reply(answer: Reply) -> Text {
  match answer {
    :due(day) => dates.with_weekday(day)
    :not_needed => "No reply needed"
    :off_calendar => "Outside the calendar"
  }
}

pub fn working(court: Calendar, paper: Paper, served: Service) -> Text {
  allowance = paper.kind.allowance else return ""
  :due(due) = served.reply else return "Extend the court’s calendar to work out the deadline."

  // Neither of these days is after the deadline, so both are dates.
  start = Date.from_day_number(served.delivery.completed())
  counted = "{names.allowance(allowance)} from {dates.month_and_day(start)}"
  transit = if start == served.delivery.day {
    ""
  } else {
    "Complete on {dates.month_and_day(start)}. "
  }

  if allowance is :days(count) and start.plus_days(count) is some(end) and end != due {
    "{transit}Counting {counted} gives {dates.month_and_day(end)}, which is closed ({why_closed(court, end)})."
  } else {
    "{transit}Due {counted}."
  }
}

pub fn why_closed(court: Calendar, day: Date) -> Text {
  court.closure_on(day)?.reason else dates.weekday_name(day)
}

pub fn why_not_entitled(paper: Paper, party: Party) -> Text {
  if paper.filers.has(party.id) { return "filed it" }
  if party.left_before(paper.dated) is some(last) { return "left the case on {dates.short(last)}" }

  "joined on {dates.short(party.in_case.from)}"
}
