// Whether a paper's latest filing still holds, and which certificate can be signed next.
import time { Date }
import ./calendar { Calendar }
import ./certificate { Certificate, Entry, Obstacle }
import ./differences { Difference }
import ./filing { Disclosure, Incident, Line, Statement }
import ./filing_rules
import ./paper { Paper }
import ./roster { Roster }
import ./rulebook
import ./statement

part proofs/status

pub type Status = blocked(List<Obstacle>) | ready | filed | to_amend(List<Difference>)

pub fn status_of(people: Roster, court: Calendar, paper: Paper, today: Date) -> Status {
  claim (result is :blocked(_)) == not rulebook.can_certify(people, paper, today)
  claim (result == :ready)
    == (rulebook.can_certify(people, paper, today) and paper.filings.is_empty())
  claim if result == :filed { filing_rules.holds(people, court, paper, today) }
  claim if filing_rules.holds(people, court, paper, today) and has_no_party_twice(people, paper) {
    result == :filed
  }

  claim if result is :to_amend(found) { found.size > 0 }

  // Nobody is told to rest while the court has yet to hear that a copy came back, or has been given
  // a deadline on a day that's now closed.
  claim if result == :filed and paper.filings.last() is some(latest) {
    (every sent in paper.deliveries {
      if sent.undelivered_on is some(day) {
        latest.statement.disclosures.any(it => it.incident == :undelivered(sent.sending(), day))
      }
    })
      and every line in latest.statement.lines {
        if line.reply is :due(day) { court.is_open(day) }
      }
  }

  obstacles = certificate.obstacles(people, paper, today)
  if not obstacles.is_empty() { return :blocked(obstacles) }

  latest = paper.filings.last() else return :ready
  signed = certificate.certify(people, court, paper, today) else panic("nothing is in its way")
  fresh = statement.statement_of(people, paper, signed)
  proof no_difference_is_truth(people, court, paper, latest.statement, fresh)
  proof truth_is_no_difference(people, court, paper, signed, latest.statement, fresh)
  proof truth_tells_of_undelivered(people, paper, latest.statement.disclosures)

  found = differences.between(latest.statement, fresh)
  if found.is_empty() { :filed } else { :to_amend(found) }
}

// The paper's next certificate, if one is called for and can be signed on that day.
pub fn offered(
  people: Roster,
  court: Calendar,
  paper: Paper,
  signed_on: Date,
  today: Date,
) -> Certificate? {
  claim if result is some(signed) {
    signed.signed_on == signed_on
      and filing_rules.may_sign_on(paper, signed_on, today)
      and rulebook.can_certify(people, paper, signed_on)
      and statement.is_certificate_of(people, court, paper, signed)
  }

  claim if has_no_party_twice(people, paper) {
    (result is not none)
      == (rulebook.can_certify(people, paper, today)
        and not filing_rules.holds(people, court, paper, today)
        and filing_rules.may_sign_on(paper, signed_on, today))
  }

  if signed_on < first_day_to_sign(paper) or today < signed_on { return none }
  if status_of(people, court, paper, today) is :blocked(_) | :filed { return none }
  certificate.certify(people, court, paper, signed_on)
}

// The last day on which anything happened to the paper.
pub fn first_day_to_sign(paper: Paper) -> Date {
  claim every day: Date {
    if paper.deliveries.size > 0 { (result <= day) == filing_rules.may_sign_on(paper, day, day) }
  }

  days = paper.deliveries.map(sent => sent.day)
    + paper.deliveries.filter_map(sent => sent.retrieved_on)
    + paper.deliveries.filter_map(sent => sent.undelivered_on)
    + paper.filings.map(filing => filing.signed_on)
  days.max_by(day => day.day_number()) else paper.dated
}

// Only a file that was edited by hand can list a party twice.
spec fn has_no_party_twice(people: Roster, paper: Paper) -> Bool {
  people.parties.all_distinct(party => party.id)
    and (if paper.filings.last() is some(latest) {
      latest.statement.lines.all_distinct(line => line.party)
    })
}
