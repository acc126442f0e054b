// Works out what's still to be sent: to whom, by which methods, and with which sealed attachments.
import time { Date }
import ./paper { AttachmentId, Delivery, DeliveryId, Method, Paper }
import ./roster { Party, Person, Roster }
import ./rulebook
import ./service

// One copy to send. `choices` has it once for each method that's allowed, the quickest first.
pub data Errand { to: Person, parties: List<Party>, choices: List<Delivery> }

pub fn errands(people: Roster, paper: Paper, day: Date) -> List<Errand> {
  require paper.dated <= day
  claim every party in people.parties {
    not rulebook.is_missed(people, paper, party) or result.any(errand => errand.parties.has(party))
  }

  claim every errand in result { is_good_advice(people, paper, day, errand) }

  // Nobody is sent a copy for a party that already has one.
  claim every errand in result {
    every party in errand.parties {
      people.parties.has(party) and rulebook.is_missed(people, paper, party)
    }
  }

  waiting = service.unserved(people, paper)
  var found = List<Errand>()
  for at, party in waiting {
    invariant every done in waiting[..at] { found.any(errand => errand.parties.has(done)) }

    if found.any(errand => errand.parties.has(party)) { continue }

    to = best_recipient(party, waiting, day)
    reached = waiting.filter(it => it.is_reached_through(to, day))
    found.push(errand_to(people, paper, to, reached, day))
  }

  found
}

// Of a party's lawyers, this is the one who also acts for the most others that are waiting.
fn best_recipient(party: Party, waiting: [Party], day: Date) -> Person {
  claim rulebook.is_proper_recipient(party, result, day)

  best = party.recipients(day).max_by(to => waiting.count(it => it.is_reached_through(to, day)))
  best else panic("a party can always be served through someone")
}

fn errand_to(people: Roster, paper: Paper, to: Person, parties: [Party], day: Date) -> Errand {
  proved require paper.dated <= day
  proved require every party in parties {
    people.parties.has(party)
      and rulebook.is_entitled(paper, party)
      and rulebook.is_proper_recipient(party, to, day)
  }

  claim result.parties == parties and is_good_advice(people, paper, day, result)

  enclosed = enclosures_for(paper, parties)
  var choices = List<Delivery>()
  for at, method in Method.all {
    invariant at < 2 or choices.size > 0
    invariant every choice in choices {
      choice.to == to
        and choice.day == day
        and choice.enclosed == enclosed
        and rulebook.is_valid(people, paper, choice)
    }

    address = address_for(people, to, method, day)
    choice = Delivery { id: DeliveryId(0), to, method, day, address, enclosed }
    if service.fault(people, paper, choice) is none { choices.push(choice) }
  }

  Errand { to, parties, choices }
}

pub fn enclosures_for(paper: Paper, parties: [Party]) -> List<AttachmentId> {
  claim every attachment in paper.sealed {
    result.has(attachment.id) == parties.any(party => attachment.cleared.has(party.id))
  }

  owed = paper.sealed.filter(attachment => parties.any(party => attachment.cleared.has(party.id)))
  owed.map(attachment => attachment.id)
}

// The address on record for this method, which is blank for an email that has no consent.
pub fn address_for(people: Roster, to: Person, method: Method, day: Date) -> Text {
  if method == :email {
    people.consent_on(to, day)?.email else ""
  } else {
    people.contact(to)?.address else ""
  }
}

// There's always a way to send it. Whichever is chosen serves each party named, and leaks nothing.
spec fn is_good_advice(people: Roster, paper: Paper, day: Date, errand: Errand) -> Bool {
  errand.choices.size > 0 and every choice in errand.choices {
    choice.to == errand.to
      and choice.day == day
      and not rulebook.is_leak(people, paper, choice)
      and every party in errand.parties { rulebook.serves(people, paper, choice, party) }
  }
}
