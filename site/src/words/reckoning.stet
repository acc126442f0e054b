// Says how a party was served, and shows the working behind its deadline.
import time { Date }
import ../rules/calendar { Calendar }
import ../rules/dates
import ../rules/extension
import ../rules/paper { Delivery, Paper }
import ../rules/roster { Party, Roster }
import ../rules/service { Reply, Service }
import ./names

pub fn how_served(people: Roster, delivery: Delivery) -> Text {
  route = match delivery.to {
    :party(_) => "directly"
    :lawyer(_) => "through {names.person(people, delivery.to)}"
  }

  "Served {route}, {delivery.method.phrase} on {dates.month_and_day(delivery.day)}."
}

pub fn reply(answer: Reply) -> Text {
  match answer {
    :due(day) => dates.with_weekday(day)
    :not_needed => "No reply needed"
    :off_calendar => "Outside the calendar"
  }
}

pub fn working(court: Calendar, paper: Paper, served: Service) -> Text {
  allowance = paper.kind.allowance else return ""
  :due(due) = served.reply else return "Extend the court’s calendar to work out the deadline."

  // Neither of these days is after the deadline, so both are dates.
  start = Date.from_day_number(served.delivery.completed())
  counted = "{names.allowance(allowance)} from {dates.month_and_day(start)}"
  transit = if start == served.delivery.day {
    ""
  } else {
    "Complete on {dates.month_and_day(start)}. "
  }

  if allowance is :days(count) and start.plus_days(count) is some(end) and end != due {
    "{transit}Counting {counted} gives {dates.month_and_day(end)}, which is closed ({why_closed(court, end)})."
  } else {
    "{transit}Due {counted}."
  }
}

// What an agreed day does to the ordinary deadline, which is none if the party hasn't been served.
pub fn agreement(court: Calendar, ordinary: Reply?, agreed: Date) -> Text {
  day = dates.with_weekday(agreed)
  some(:due(due)) = ordinary
    else return "The extension to {day} is kept, and applies again once there’s an ordinary deadline."
  if not extension.has_effect(:due(due), agreed) {
    return "The extension to {day} has no effect, since the ordinary deadline is no earlier."
  }

  extended = "The ordinary deadline, {dates.with_weekday(due)}, was extended by agreement to {day}."
  match extension.applied(court, :due(due), agreed) {
    :due(open) if open == agreed => extended
    :due(_) => "{extended} That day is closed ({why_closed(court, agreed)}), so the reply is due on the next open one."
    else => "{extended} Extend the court’s calendar to work out the deadline."
  }
}

pub fn why_closed(court: Calendar, day: Date) -> Text {
  court.closure_on(day)?.reason else dates.weekday_name(day)
}

pub fn why_not_entitled(paper: Paper, party: Party) -> Text {
  if paper.filers.has(party.id) { return "filed it" }
  if party.left_before(paper.dated) is some(last) { return "left the case on {dates.short(last)}" }

  "joined on {dates.short(party.in_case.from)}"
}
