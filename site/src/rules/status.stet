// Whether a paper's latest filing still holds, and which certificate can be signed next.
import time { Date }
import ./calendar { Calendar }
import ./certificate { Certificate, Obstacle }
import ./differences { Difference }
import ./paper { Paper }
import ./roster { Roster }
import ./statement

pub type Status = blocked(List<Obstacle>) | ready | filed | to_amend(List<Difference>)

pub fn status_of(people: Roster, court: Calendar, paper: Paper, today: Date) -> Status {
  obstacles = certificate.obstacles(people, paper, today)
  if not obstacles.is_empty() { return :blocked(obstacles) }

  latest = paper.filings.last() else return :ready
  fresh = certificate.certify(people, court, paper, today) else panic("nothing is in its way")
  found = differences.between(latest.statement, statement.statement_of(people, paper, fresh))
  if found.is_empty() { :filed } else { :to_amend(found) }
}

// The paper's next certificate, if one is called for and can be signed on that day.
pub fn offered(
  people: Roster,
  court: Calendar,
  paper: Paper,
  signed_on: Date,
  today: Date,
) -> Certificate? {
  if signed_on < first_day_to_sign(paper) or today < signed_on { return none }
  if status_of(people, court, paper, today) is :blocked(_) | :filed { return none }
  certificate.certify(people, court, paper, signed_on)
}

// The last day on which anything happened to the paper.
pub fn first_day_to_sign(paper: Paper) -> Date {
  days = paper.deliveries.map(sent => sent.day)
    + paper.deliveries.filter_map(sent => sent.retrieved_on)
    + paper.deliveries.filter_map(sent => sent.undelivered_on)
    + paper.filings.map(filing => filing.signed_on)
  days.max_by(day => day.day_number()) else paper.dated
}
