// Who may be sent a sealed attachment, and which deliveries sent one to somebody else.
import time { Date }
import ./paper { Attachment, Delivery, Paper }
import ./retrieval
import ./roster { Party, Person, Roster }
import ./rulebook

pub fn may_receive(
  people: Roster,
  paper: Paper,
  attachment: Attachment,
  person: Person,
  day: Date,
) -> Bool {
  claim result == rulebook.may_receive(people, paper, attachment, person, day)

  match person {
    :party(id) =>
      people.parties.any(party => party.id == id and is_cleared(paper, attachment, party))
    :lawyer(id) => people.parties.any(party => {
      is_cleared(paper, attachment, party) and party.has_lawyer(id, day)
    })
  }
}

fn is_cleared(paper: Paper, attachment: Attachment, party: Party) -> Bool {
  paper.filers.has(party.id)
    or (attachment.cleared.has(party.id) and party.left_before(paper.dated) is none)
}

// Whether it went to an address that isn't known to be its recipient's, and so may be anybody's.
pub fn is_misaddressed(people: Roster, delivery: Delivery) -> Bool {
  claim result == rulebook.is_misaddressed(people, delivery)

  match delivery.method {
    :hand => false
    :email => not people.consents(delivery.to).any(consent => consent.is_for(delivery.address))
    :courier | :mail => not delivery.enclosed.is_empty()
      and not people.has_address(delivery.to, delivery.address)
      and not delivery.is_confirmed()
  }
}

// The sealed attachments that this delivery shouldn't have carried, going by the people and the
// clearances as they now stand. It makes no difference whether it was valid as service.
pub fn misdirected_by(people: Roster, paper: Paper, delivery: Delivery) -> List<Attachment> {
  claim result == paper.sealed.filter(it => rulebook.is_misdirected(people, paper, delivery, it))

  paper.sealed.filter(attachment => is_misdirected(people, paper, delivery, attachment))
}

fn is_misdirected(
  people: Roster,
  paper: Paper,
  delivery: Delivery,
  attachment: Attachment,
) -> Bool {
  delivery.enclosed.has(attachment.id)
    and (is_misaddressed(people, delivery)
      or not may_receive(people, paper, attachment, delivery.to, delivery.day))
}

// The attachments that are misdirected now, and any that were retrieved while they counted as such.
pub fn leaked_by(people: Roster, paper: Paper, delivery: Delivery) -> List<Attachment> {
  claim result
    == paper.sealed.filter(attachment => rulebook.leaks(people, paper, delivery, attachment))

  paper.sealed.filter(attachment => {
    retrieval.is_retrieved(delivery, attachment.id)
      or is_misdirected(people, paper, delivery, attachment)
  })
}
