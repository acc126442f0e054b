// Every reply deadline in a case.
import time { Date }
import ./case_file { Case }
import ./certificate { Certificate, Entry }
import ./paper { Paper, PaperId }
import ./roster { Party, PartyId }
import ./rulebook
import ./service { Reply }

pub data Deadline { day: Date, paper: PaperId, title: Text, party: PartyId, name: Text }

pub fn deadlines(case: Case) -> List<Deadline> {
  // Each row is the deadline of a party that has been served, and each such deadline has a row.
  claim every row in result { is_true_row(case, row) }
  claim every paper in case.papers { are_listed(case, paper, case.people.parties, result) }

  // No deadline is listed twice.
  claim result.size == case.papers.sum(paper => count_due(case, paper, case.people.parties))

  var found = List<Deadline>()
  for paper in case.papers {
    spec earlier = found
    for parties_done, party in case.people.parties {
      invariant found.size
        == earlier.size + count_due(case, paper, case.people.parties[..parties_done])

      some(:due(day)) = reply_of(case, paper, party) else continue
      found.push(Deadline {
        day,
        paper: paper.id,
        title: paper.title,
        party: party.id,
        name: party.contact.name,
      })
    }
  }

  found
}

// How many replies are left out of `deadlines` because the calendar doesn't reach them.
pub fn count_off_calendar(case: Case) -> Int {
  claim result == case.papers.sum(
    paper => case.people.parties.count(party => has_reply(case, paper, party, :off_calendar))
  )

  case.papers.sum(
    paper => case.people.parties.count(party => reply_of(case, paper, party) == :off_calendar)
  )
}

// It's none if the party hasn't been served.
fn reply_of(case: Case, paper: Paper, party: Party) -> Reply? {
  claim every reply: Reply {
    has_reply(case, paper, party, reply) == (result == some(reply))
  }

  claim is_due(case, paper, party) == (result is some(:due(_)))

  served = try service.service_on(case.people, case.court, paper, party)
  prove every reply: Reply {
    has_reply(case, paper, party, reply) == (reply == served.reply)
  } by {
    rulebook.reply_is_unique(case.people, case.court, paper, party, served, reply)
  }

  served.reply
}

// For a paper that has a certificate, the list has the certificate's deadlines and no others.
pub proof fn agrees_with_certificate(case: Case, paper: Paper, today: Date) {
  require case.papers.has(paper) and case.papers.all_distinct(it => it.id)
  claim if deadlines(case) returns rows
      and certificate.certify(case.people, case.court, paper, today) returns some(signed) {
    (every entry in signed.entries { has_row_for(paper, entry, rows) })
      and every row in rows { row.paper != paper.id or is_certified(paper, signed, row) }
  }

  if deadlines(case) returns rows
      and certificate.certify(case.people, case.court, paper, today) returns some(signed) {
    prove every entry in signed.entries {
      every reply: Reply {
        has_reply(case, paper, entry.party, reply) == (reply == entry.service.reply)
      }
    } by {
      rulebook.reply_is_unique(case.people, case.court, paper, entry.party, entry.service, reply)
    }

    parties = signed.entries.map(entry => entry.party)
    prove are_listed(case, paper, case.people.parties, rows)
    prove every entry in signed.entries { has_row_for(paper, entry, rows) }
    prove every party in case.people.parties {
      every reply: Reply {
        if has_reply(case, paper, party, reply) { parties.has(party) }
      }
    }
  }
}

// The rest of this file is for the claims above.

spec fn has_reply(case: Case, paper: Paper, party: Party, reply: Reply) -> Bool {
  opaque

  rulebook.has_reply(case.people, case.court, paper, party, reply)
}

spec fn is_due(case: Case, paper: Paper, party: Party) -> Bool {
  any day: Date { has_reply(case, paper, party, :due(day)) }
}

spec fn count_due(case: Case, paper: Paper, parties: [Party]) -> Int {
  parties.count(party => is_due(case, paper, party))
}

spec fn row_for(paper: Paper, party: Party, day: Date) -> Deadline {
  Deadline { day, paper: paper.id, title: paper.title, party: party.id, name: party.contact.name }
}

spec fn is_true_row(case: Case, row: Deadline) -> Bool {
  any paper in case.papers {
    any party in case.people.parties {
      row == row_for(paper, party, row.day) and has_reply(case, paper, party, :due(row.day))
    }
  }
}

spec fn are_listed(case: Case, paper: Paper, parties: [Party], rows: [Deadline]) -> Bool {
  every party in parties {
    every day: Date {
      if has_reply(case, paper, party, :due(day)) { rows.has(row_for(paper, party, day)) }
    }
  }
}

spec fn has_row_for(paper: Paper, entry: Entry, rows: [Deadline]) -> Bool {
  :due(day) = entry.service.reply else return true
  rows.has(row_for(paper, entry.party, day))
}

spec fn is_certified(paper: Paper, signed: Certificate, row: Deadline) -> Bool {
  any entry in signed.entries {
    entry.service.reply == :due(row.day) and row == row_for(paper, entry.party, row.day)
  }
}
