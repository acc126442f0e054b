// The sample court's rules of service, written a second time for the prover. The claims in the
// other files hold the code to these. None of this runs, and it reads only the records' fields, so
// a slip in one of the code's helpers can't change it too.
import time { Date }
import ./calendar { Allowance, Calendar }
import ./paper { Attachment, AttachmentId, Delivery, Kind, Paper }
import ./roster { Contact, LawyerId, Party, Period, Person, Roster }
import ./service { Reply, Service }

pub spec fn is_within(period: Period, day: Date) -> Bool {
  match period.through {
    some(last) => period.from <= day and day <= last
    none => period.from <= day
  }
}

pub spec fn acted_for(lawyer: LawyerId, party: Party, day: Date) -> Bool {
  any engagement in party.engagements {
    engagement.lawyer == lawyer and is_within(engagement.period, day)
  }
}

// Rule 1: everyone who is in the case on the paper's date is owed a copy, apart from its filers.
pub spec fn is_entitled(paper: Paper, party: Party) -> Bool {
  is_within(party.in_case, paper.dated) and every filer in paper.filers { filer != party.id }
}

// Rule 2: a party is served through a lawyer who is acting that day, or directly if none is.
pub spec fn is_proper_recipient(party: Party, person: Person, day: Date) -> Bool {
  match person {
    :lawyer(id) => acted_for(id, party, day)
    :party(id) => id == party.id
      and every engagement in party.engagements { not is_within(engagement.period, day) }
  }
}

// Rule 3: one valid delivery covers each entitled party for whom it went to the right person.
pub spec fn covers(people: Roster, paper: Paper, delivery: Delivery, party: Party) -> Bool {
  is_entitled(paper, party)
    and is_proper_recipient(party, delivery.to, delivery.day)
    and is_valid(people, paper, delivery)
}

// Rule 4: a copy can't be older than the paper. An email needs consent, and carries nothing sealed.
// By rules 5 and 9, a copy that has gone astray or come back counts for nobody.
pub spec fn is_valid(people: Roster, paper: Paper, delivery: Delivery) -> Bool {
  paper.dated <= delivery.day
    and delivery.undelivered_on is none
    and if delivery.method == :email {
      has_consented(people, delivery) and delivery.enclosed.size == 0
    } else {
      not is_misaddressed(people, delivery)
    }
}

// Only the recipient's own consent counts, and not their client's or their lawyer's.
pub spec fn has_consented(people: Roster, delivery: Delivery) -> Bool {
  match delivery.to {
    :party(id) => any party in people.parties {
      party.id == id and permits(party.contact, delivery)
    }
    :lawyer(id) => any lawyer in people.lawyers {
      lawyer.id == id and permits(lawyer.contact, delivery)
    }
  }
}

spec fn permits(contact: Contact, delivery: Delivery) -> Bool {
  any consent in contact.consents {
    is_within(consent.period, delivery.day)
      and consent.email.lower_ascii() == delivery.address.lower_ascii()
  }
}

// Rule 5: a party's copy has to include each sealed attachment that it's cleared for. One
// that has been returned or destroyed doesn't count.
pub spec fn serves(people: Roster, paper: Paper, delivery: Delivery, party: Party) -> Bool {
  covers(people, paper, delivery, party) and every attachment in paper.sealed {
    not attachment.cleared.has(party.id)
      or (delivery.enclosed.has(attachment.id) and not is_retrieved(delivery, attachment.id))
  }
}

pub spec fn is_served(people: Roster, paper: Paper, party: Party) -> Bool {
  any delivery in paper.deliveries { serves(people, paper, delivery, party) }
}

pub spec fn is_missed(people: Roster, paper: Paper, party: Party) -> Bool {
  is_entitled(paper, party) and not is_served(people, paper, party)
}

// Sealed material may go to a filer, to a cleared party, or to a lawyer who's then acting for one.
pub spec fn may_receive(
  people: Roster,
  paper: Paper,
  attachment: Attachment,
  person: Person,
  day: Date,
) -> Bool {
  match person {
    :party(id) => any party in people.parties {
      party.id == id and may_see(paper, attachment, party)
    }
    :lawyer(id) => any party in people.parties {
      acted_for(id, party, day) and may_see(paper, attachment, party)
    }
  }
}

// A clearance counts for nothing if the party's last day in the case is before the paper's date.
spec fn may_see(paper: Paper, attachment: Attachment, party: Party) -> Bool {
  paper.filers.has(party.id)
    or (attachment.cleared.has(party.id)
      and paper.dated <= (party.in_case.through else paper.dated))
}

// Unless it's handed over, a copy goes to whoever has its address, who may not be its recipient.
pub spec fn is_misaddressed(people: Roster, delivery: Delivery) -> Bool {
  is_known = match delivery.to {
    :party(id) => any party in people.parties {
      party.id == id and has_given(party.contact, delivery)
    }
    :lawyer(id) => any lawyer in people.lawyers {
      lawyer.id == id and has_given(lawyer.contact, delivery)
    }
  }

  match delivery.method {
    :hand => false
    :email => not is_known
    :courier | :mail => delivery.enclosed.size > 0 and not is_known and not is_confirmed(delivery)
  }
}

// An email's address is given in a consent, which needn't be in force. Any other is on record.
spec fn has_given(contact: Contact, delivery: Delivery) -> Bool {
  if delivery.method != :email { return contact.address == delivery.address }
  any consent in contact.consents {
    consent.email.lower_ascii() == delivery.address.lower_ascii()
  }
}

// A confirmation is for one recipient at one address, by mail or courier.
pub spec fn is_confirmed(delivery: Delivery) -> Bool {
  delivery.method is :courier | :mail
    and delivery.confirmation is some(it)
    and it.to == delivery.to
    and it.address == delivery.address
}

pub spec fn is_misdirected(
  people: Roster,
  paper: Paper,
  delivery: Delivery,
  attachment: Attachment,
) -> Bool {
  delivery.enclosed.has(attachment.id)
    and (is_misaddressed(people, delivery)
      or not may_receive(people, paper, attachment, delivery.to, delivery.day))
}

// The attachment is marked as returned or destroyed, until the day of that is removed.
pub spec fn is_retrieved(delivery: Delivery, id: AttachmentId) -> Bool {
  delivery.retrieved_on is not none and delivery.retrieved.has(id) and delivery.enclosed.has(id)
}

// What has been retrieved stays a leak, whatever happens to addresses, lawyers or clearances.
pub spec fn leaks(
  people: Roster,
  paper: Paper,
  delivery: Delivery,
  attachment: Attachment,
) -> Bool {
  is_misdirected(people, paper, delivery, attachment) or is_retrieved(delivery, attachment.id)
}

pub spec fn is_leak(people: Roster, paper: Paper, delivery: Delivery) -> Bool {
  any attachment in paper.sealed { leaks(people, paper, delivery, attachment) }
}

// It was retrieved, and the delivery hasn't since been corrected to have gone to someone else.
pub spec fn is_retrieved_from_holder(delivery: Delivery, id: AttachmentId) -> Bool {
  is_retrieved(delivery, id) and delivery.retrieved_from is not none
}

pub spec fn is_all_retrieved_from_holder(people: Roster, paper: Paper, delivery: Delivery) -> Bool {
  every attachment in paper.sealed {
    not leaks(people, paper, delivery, attachment)
      or is_retrieved_from_holder(delivery, attachment.id)
  }
}

// Once all of a leak has been retrieved, it went to whoever it was retrieved from.
pub spec fn went_to_stranger(people: Roster, paper: Paper, delivery: Delivery) -> Bool {
  if is_all_retrieved_from_holder(people, paper, delivery) {
    delivery.retrieved_from is some(:stray_address)
  } else {
    is_misaddressed(people, delivery)
  }
}

pub spec fn is_open_leak(people: Roster, paper: Paper, delivery: Delivery, today: Date) -> Bool {
  is_leak(people, paper, delivery) and match delivery.retrieved_on {
    some(day) =>
      day < delivery.day or today < day or not is_all_retrieved_from_holder(people, paper, delivery)
    none => true
  }
}

// Rule 6: service is complete after a day by courier, after three by mail, and otherwise at once.
pub spec fn completed(delivery: Delivery) -> Int {
  delivery.day.day_number() + match delivery.method {
    :courier => 1
    :mail => 3
    :hand | :email => 0
  }
}

// The time to reply runs from the first service to be complete.
pub spec fn is_service(
  people: Roster,
  court: Calendar,
  paper: Paper,
  party: Party,
  service: Service,
) -> Bool {
  paper.deliveries.has(service.delivery)
    and serves(people, paper, service.delivery, party)
    and is_reply(court, paper, service.delivery, service.reply)
    and every other in paper.deliveries {
      not serves(people, paper, other, party) or completed(service.delivery) <= completed(other)
    }
}

// Rule 7: each kind of paper has its own time to reply, and a notice needs none.
spec fn time_to_reply(kind: Kind) -> Allowance? {
  match kind {
    :pleading => :days(21)
    :motion => :days(14)
    :discovery => :days(30)
    :opposition => :court_days(5)
    :notice => none
  }
}

// The reply is due on an open day, as calendar.stet counts it.
pub spec fn is_reply(court: Calendar, paper: Paper, delivery: Delivery, reply: Reply) -> Bool {
  allowance = time_to_reply(paper.kind) else return reply == :not_needed
  match reply {
    :due(day) => calendar.is_deadline(court, completed(delivery), allowance, day.day_number())
    :off_calendar => calendar.is_off_calendar(court, completed(delivery), allowance)
    :not_needed => false
  }
}

// The party has been served, and this is what follows for its reply.
pub spec fn has_reply(
  people: Roster,
  court: Calendar,
  paper: Paper,
  party: Party,
  reply: Reply,
) -> Bool {
  any delivery in paper.deliveries {
    is_service(people, court, paper, party, Service { delivery, reply })
  }
}

// Rule 8: everyone entitled has been served, every delivery has an address, and no sealed material
// is in the wrong hands.
pub spec fn can_certify(people: Roster, paper: Paper, today: Date) -> Bool {
  (any party in people.parties { is_entitled(paper, party) })
    and (every party in people.parties { not is_missed(people, paper, party) })
    and every delivery in paper.deliveries {
      delivery.day <= today
        and not delivery.address.is_blank()
        and not is_open_leak(people, paper, delivery, today)
    }
}

// Rule 13: an agreed day counts only if the party has an ordinary deadline, and that's earlier.
pub spec fn is_extended(ordinary: Reply, agreed: Date?) -> Bool {
  match (ordinary, agreed) {
    (:due(due), some(day)) => day.day_number() > due.day_number()
    else => false
  }
}

// The reply is then due on the agreed day, or on the next open one if that's closed.
pub spec fn is_reply_as_extended(
  court: Calendar,
  ordinary: Reply,
  agreed: Date?,
  reply: Reply,
) -> Bool {
  if not is_extended(ordinary, agreed) { return reply == ordinary }
  agreed is some(from) and match reply {
    :due(day) => calendar.is_first_open_day(court, from, day)
    :off_calendar => not any day: Date { calendar.is_first_open_day(court, from, day) }
    :not_needed => false
  }
}

// The rules give a party just one answer, even if two deliveries were complete on the same day.
pub proof fn reply_is_unique(
  people: Roster,
  court: Calendar,
  paper: Paper,
  party: Party,
  service: Service,
  reply: Reply,
) {
  require is_service(people, court, paper, party, service)
  claim has_reply(people, court, paper, party, reply) == (reply == service.reply)

  if not has_reply(people, court, paper, party, reply) { return }
  allowance = time_to_reply(paper.kind) else return
  start = completed(service.delivery)
  match (service.reply, reply) {
    // Both count from the same day, since each service was the first to be complete.
    (:due(day), :due(other)) =>
      calendar.deadline_is_unique(court, start, allowance, day.day_number(), other.day_number())
    (:due(day), _) | (_, :due(day)) =>
      calendar.deadline_is_unique(court, start, allowance, day.day_number(), day.day_number())
    else => {}
  }
}
