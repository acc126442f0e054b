// Every reply deadline in a case.
import time { Date }
import ./case_file { Case, Change }
import ./certificate { Certificate, Entry }
import ./extension { ReplyId }
import ./paper { Paper, PaperId }
import ./roster { Party, PartyId }
import ./rulebook
import ./service { Reply }

pub data Deadline {
  day: Date,
  paper: PaperId,
  title: Text,
  party: PartyId,
  name: Text,
  is_extended: Bool,
}

pub data Unserved { key paper: PaperId, title: Text, parties: List<Party> }

// What a party that has been served has to do, allowing for any extension.
pub data Duty { reply: Reply, is_extended: Bool }

pub fn deadlines(case: Case) -> List<Deadline> {
  // Each row is the deadline of a party that has been served, and each such deadline has a row.
  claim every row in result { is_true_row(case, row) }
  claim every paper in case.papers { are_listed(case, paper, case.people.parties, result) }

  // No deadline is listed twice.
  claim result.size == case.papers.sum(paper => count_due(case, paper, case.people.parties))

  var found = List<Deadline>()
  for paper in case.papers {
    spec earlier = found
    for parties_done, party in case.people.parties {
      invariant found.size
        == earlier.size + count_due(case, paper, case.people.parties[..parties_done])

      some(Duty { reply: :due(day), is_extended }) = duty_of(case, paper, party) else continue
      found.push(Deadline {
        day,
        paper: paper.id,
        title: paper.title,
        party: party.id,
        name: party.contact.name,
        is_extended,
      })
    }
  }

  found
}

// How many replies are left out of `deadlines` because the calendar doesn't reach them.
pub fn count_off_calendar(case: Case) -> Int {
  claim result == case.papers.sum(
    paper => case.people.parties.count(party => is_off_calendar(case, paper, party))
  )

  case.papers.sum(
    paper => case.people.parties.count(party => duty_of(case, paper, party)?.reply == :off_calendar)
  )
}

// Who is left out of `deadlines` for want of service, on each paper that needs a reply.
pub fn unserved(case: Case) -> List<Unserved> {
  claim every paper in case.papers {
    every party in case.people.parties {
      if paper.kind != :notice and rulebook.is_missed(case.people, paper, party) {
        is_named(paper, party, result)
      }
    }
  }

  // Nobody else is named, and no paper is given with nobody.
  claim every row in result {
    row.parties.size > 0 and any paper in case.papers {
      missed = case.people.parties.filter(party => rulebook.is_missed(case.people, paper, party))
      paper.kind != :notice
        and row.paper == paper.id
        and row.title == paper.title
        and row.parties == missed
    }
  }

  needing_reply = case.papers.filter(paper => paper.kind.allowance is not none)
  rows = needing_reply.map(paper => Unserved {
    paper: paper.id,
    title: paper.title,
    parties: service.unserved(case.people, paper),
  })

  rows.filter(row => not row.parties.is_empty())
}

// It's none if the party hasn't been served.
pub fn duty_of(case: Case, paper: Paper, party: Party) -> Duty? {
  claim every duty: Duty { has_duty(case, paper, party, duty) == (result == some(duty)) }
  claim is_due(case, paper, party) == (result?.reply is some(:due(_)))
  claim is_off_calendar(case, paper, party) == (result?.reply == :off_calendar)
  claim (result is not none) == rulebook.is_served(case.people, paper, party)
  claim if result?.reply == :not_needed { paper.kind == :notice }

  ordinary = try ordinary_reply(case, paper, party)
  agreed = case.agreed_day(paper.id, party.id)
  Duty {
    reply: extension.applied(case.court, ordinary, agreed),
    is_extended: extension.has_effect(ordinary, agreed),
  }
}

fn ordinary_reply(case: Case, paper: Paper, party: Party) -> Reply? {
  claim every reply: Reply {
    has_reply(case, paper, party, reply) == (result == some(reply))
  }

  claim (result is not none) == rulebook.is_served(case.people, paper, party)
  claim if result == :not_needed { paper.kind == :notice }

  served = try service.service_on(case.people, case.court, paper, party)
  prove every reply: Reply {
    has_reply(case, paper, party, reply) == (reply == served.reply)
  } by {
    rulebook.reply_is_unique(case.people, case.court, paper, party, served, reply)
  }

  served.reply
}

// Nobody who is owed a paper that needs a reply is left off the Calendar.
pub proof fn accounts_for_everyone(case: Case, paper: Paper, party: Party) {
  require case.papers.has(paper) and case.people.parties.has(party)
  require paper.kind != :notice and rulebook.is_entitled(paper, party)
  claim if deadlines(case) returns rows
      and unserved(case) returns named
      and duty_of(case, paper, party) returns _ {
    rows.any(row => row.paper == paper.id and row.party == party.id)
      or is_off_calendar(case, paper, party)
      or is_named(paper, party, named)
  }

  if deadlines(case) returns rows and duty_of(case, paper, party) returns some(duty) {
    prove is_listed(paper, party, duty, rows)
  }
}

// For a paper that has a certificate, the list has the certificate's deadlines and no others, each
// moved only by its own extension.
pub proof fn agrees_with_certificate(case: Case, paper: Paper, today: Date) {
  require case.papers.has(paper) and case.papers.all_distinct(it => it.id)
  claim if deadlines(case) returns rows
      and certificate.certify(case.people, case.court, paper, today) returns some(signed) {
    (every entry in signed.entries { has_row_for(case, paper, entry, rows) })
      and every row in rows {
        row.paper != paper.id or is_certified(case, paper, signed, row)
      }
  }

  if deadlines(case) returns rows
      and certificate.certify(case.people, case.court, paper, today) returns some(signed) {
    prove every entry in signed.entries {
      every reply: Reply {
        has_reply(case, paper, entry.party, reply) == (reply == entry.service.reply)
      }
    } by {
      rulebook.reply_is_unique(case.people, case.court, paper, entry.party, entry.service, reply)
    }

    parties = signed.entries.map(entry => entry.party)
    prove are_listed(case, paper, case.people.parties, rows)
    prove every entry in signed.entries { has_row_for(case, paper, entry, rows) }
    prove every party in case.people.parties {
      every reply: Reply {
        if has_reply(case, paper, party, reply) { parties.has(party) }
      }
    }
  }
}

// Setting or removing an extension moves no reply but its own, and never to before the ordinary
// day.
pub proof fn extension_moves_only_its_own(case: Case, change: Change, paper: Paper, party: Party) {
  claim if change is :put_extension(id, _) | :remove_extension(id)
      and case.changed(change) returns after {
    (id == ReplyId { paper: paper.id, party: party.id }
        or duty_of(after, paper, party) == duty_of(case, paper, party))
      and if duty_of(after, paper, party)?.reply is some(:due(day)) {
        ordinary_reply(case, paper, party) is some(:due(ordinary)) and ordinary <= day
      }
  }
}

// The rest of this file is for the claims above.

spec fn has_reply(case: Case, paper: Paper, party: Party, reply: Reply) -> Bool {
  opaque

  rulebook.has_reply(case.people, case.court, paper, party, reply)
}

// `duty` is what this reply's own extension, if it has one, makes of its ordinary deadline.
spec fn follows_from(case: Case, paper: Paper, party: Party, ordinary: Reply, duty: Duty) -> Bool {
  agreed: Date? = case.extensions.get(ReplyId { paper: paper.id, party: party.id })
  duty.is_extended == rulebook.is_extended(ordinary, agreed)
    and rulebook.is_reply_as_extended(case.court, ordinary, agreed, duty.reply)
}

spec fn has_duty(case: Case, paper: Paper, party: Party, duty: Duty) -> Bool {
  opaque

  any ordinary: Reply {
    has_reply(case, paper, party, ordinary) and follows_from(case, paper, party, ordinary, duty)
  }
}

spec fn is_due(case: Case, paper: Paper, party: Party) -> Bool {
  any duty: Duty { duty.reply is :due(_) and has_duty(case, paper, party, duty) }
}

spec fn is_off_calendar(case: Case, paper: Paper, party: Party) -> Bool {
  any duty: Duty {
    duty.reply == :off_calendar and has_duty(case, paper, party, duty)
  }
}

spec fn is_named(paper: Paper, party: Party, rows: [Unserved]) -> Bool {
  rows.any(row => row.paper == paper.id and row.parties.has(party))
}

spec fn count_due(case: Case, paper: Paper, parties: [Party]) -> Int {
  parties.count(party => is_due(case, paper, party))
}

spec fn row_for(paper: Paper, party: Party, day: Date, is_extended: Bool) -> Deadline {
  Deadline {
    day,
    paper: paper.id,
    title: paper.title,
    party: party.id,
    name: party.contact.name,
    is_extended,
  }
}

spec fn duty_in(row: Deadline) -> Duty {
  Duty { reply: :due(row.day), is_extended: row.is_extended }
}

spec fn is_true_row(case: Case, row: Deadline) -> Bool {
  any paper in case.papers {
    any party in case.people.parties {
      row == row_for(paper, party, row.day, row.is_extended)
        and has_duty(case, paper, party, duty_in(row))
    }
  }
}

spec fn is_listed(paper: Paper, party: Party, duty: Duty, rows: [Deadline]) -> Bool {
  :due(day) = duty.reply else return true
  rows.has(row_for(paper, party, day, duty.is_extended))
}

spec fn are_listed(case: Case, paper: Paper, parties: [Party], rows: [Deadline]) -> Bool {
  every party in parties {
    every duty: Duty {
      if has_duty(case, paper, party, duty) { is_listed(paper, party, duty, rows) }
    }
  }
}

spec fn has_row_for(case: Case, paper: Paper, entry: Entry, rows: [Deadline]) -> Bool {
  every duty: Duty {
    if follows_from(case, paper, entry.party, entry.service.reply, duty) {
      is_listed(paper, entry.party, duty, rows)
    }
  }
}

spec fn is_certified(case: Case, paper: Paper, signed: Certificate, row: Deadline) -> Bool {
  any entry in signed.entries {
    follows_from(case, paper, entry.party, entry.service.reply, duty_in(row))
      and row == row_for(paper, entry.party, row.day, row.is_extended)
  }
}
