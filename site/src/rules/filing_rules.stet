// The rules for filing and amending, written a second time for the prover. As in rulebook.stet,
// none of this runs, and it calls none of the code's helpers.
import time { Date }
import ./calendar { Calendar }
import ./filing { Disclosure, Incident, Line, Sending, Statement }
import ./paper { Delivery, Paper }
import ./roster { Party, Roster }
import ./rulebook
import ./service { Service }

// Rule 10: nothing is signed after today, or before anything that has happened to the paper.
pub spec fn may_sign_on(paper: Paper, day: Date, today: Date) -> Bool {
  day <= today
    and (every filing in paper.filings { filing.signed_on <= day })
    and every sent in paper.deliveries {
      sent.day <= day
        and (sent.retrieved_on else day) <= day
        and (sent.undelivered_on else day) <= day
    }
}

// Rule 11: the latest filing holds while the paper has no problems, and all that it states is true.
pub spec fn holds(people: Roster, court: Calendar, paper: Paper, today: Date) -> Bool {
  latest = paper.filings.last() else return false
  rulebook.can_certify(people, paper, today) and is_true(people, court, paper, latest.statement)
}

pub spec fn is_true(people: Roster, court: Calendar, paper: Paper, stated: Statement) -> Bool {
  stated.title == paper.title
    and stated.dated == paper.dated
    and (every id in stated.filers { paper.filers.has(id) })
    and (every id in paper.filers { stated.filers.has(id) })
    and are_true_lines(people, court, paper, stated.lines)
    and are_true_disclosures(people, paper, stated.disclosures)
}

// Each party that's owed a copy has a line, and each line is true of such a party.
pub spec fn are_true_lines(people: Roster, court: Calendar, paper: Paper, lines: [Line]) -> Bool {
  (every party in people.parties {
    not rulebook.is_entitled(paper, party) or lines.any(line => line.party == party.id)
  })
    and every line in lines {
      any party in people.parties { is_true_line(people, court, paper, party, line) }
    }
}

// Any copy that was the first to be complete will do, so a spare that's no earlier changes nothing.
pub spec fn is_true_line(
  people: Roster,
  court: Calendar,
  paper: Paper,
  party: Party,
  line: Line,
) -> Bool {
  owed = paper.sealed.filter(attachment => attachment.cleared.has(party.id))
  line.party == party.id
    and line.sealed == owed.map(attachment => attachment.label).sorted()
    and any delivery in paper.deliveries {
      was_sent_as(delivery, line.sending)
        and rulebook.is_service(people, court, paper, party, Service {
          delivery,
          reply: line.reply,
        })
    }
}

pub spec fn was_sent_as(delivery: Delivery, sending: Sending) -> Bool {
  delivery.to == sending.to
    and delivery.method == sending.method
    and delivery.day == sending.day
    and delivery.address == sending.address
}

// Each leak and undelivered copy is disclosed as many times as it happened, in any order.
pub spec fn are_true_disclosures(people: Roster, paper: Paper, disclosures: [Disclosure]) -> Bool {
  every incident: Incident {
    disclosures.count(it => it.incident == incident)
      == paper.deliveries.count(sent => befell(people, paper, sent, incident))
  }
}

pub spec fn befell(people: Roster, paper: Paper, sent: Delivery, incident: Incident) -> Bool {
  match incident {
    :undelivered(sending, day) => was_sent_as(sent, sending) and sent.undelivered_on == day
    :leak(leak) => {
      leaked = paper.sealed.filter(attachment => rulebook.leaks(people, paper, sent, attachment))
      rulebook.is_leak(people, paper, sent)
        and leak.sent_on == sent.day
        and sent.retrieved_on == leak.retrieved_on
        and leak.sealed == leaked.map(attachment => attachment.label).sorted()
        and match leak.reader {
          :stranger(address) =>
            rulebook.went_to_stranger(people, paper, sent) and address == sent.address
          :recipient(person) =>
            not rulebook.went_to_stranger(people, paper, sent) and person == sent.to
        }
    }
  }
}

// In a tie, the copy that counts is one that the latest filing gives for the party.
pub spec fn is_cited(paper: Paper, party: Party, delivery: Delivery) -> Bool {
  latest = paper.filings.last() else return false
  any line in latest.statement.lines {
    line.party == party.id and was_sent_as(delivery, line.sending)
  }
}

pub spec fn prefers_cited(people: Roster, paper: Paper, party: Party, chosen: Delivery) -> Bool {
  is_cited(paper, party, chosen) or every other in paper.deliveries {
    not (rulebook.serves(people, paper, other, party)
      and rulebook.completed(other) == rulebook.completed(chosen)
      and is_cited(paper, party, other))
  }
}
