// The sample court's rules of service, written a second time for the prover. The claims in the
// other files hold the code to these. None of this runs, and it reads only the records' fields, so
// a slip in one of the code's helpers can't change it too.
import time { Date }
import ./roster { LawyerId, Party, Period, Person, Roster }

pub spec fn is_within(period: Period, day: Date) -> Bool {
  match period.through {
    some(last) => period.from <= day and day <= last
    none => period.from <= day
  }
}

pub spec fn acted_for(lawyer: LawyerId, party: Party, day: Date) -> Bool {
  any engagement in party.engagements {
    engagement.lawyer == lawyer and is_within(engagement.period, day)
  }
}

// Rule 2: a party is served through a lawyer who is acting that day, or directly if none is.
pub spec fn is_proper_recipient(party: Party, person: Person, day: Date) -> Bool {
  match person {
    :lawyer(id) => acted_for(id, party, day)
    :party(id) => id == party.id
      and every engagement in party.engagements { not is_within(engagement.period, day) }
  }
}

// Rule 4: only the recipient's own consent counts, and not their client's or their lawyer's.
pub spec fn has_consented(roster: Roster, person: Person, day: Date) -> Bool {
  match person {
    :party(id) => any party in roster.parties {
      party.id == id and any consent in party.contact.consents { is_within(consent.period, day) }
    }
    :lawyer(id) => any lawyer in roster.lawyers {
      lawyer.id == id and any consent in lawyer.contact.consents { is_within(consent.period, day) }
    }
  }
}
