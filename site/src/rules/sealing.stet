// Who may be sent a sealed attachment, and which deliveries sent one to somebody else.
import time { Date }
import ./paper { Attachment, Delivery, Paper }
import ./roster { Party, Person, Roster }
import ./rulebook

pub fn may_receive(
  people: Roster,
  paper: Paper,
  attachment: Attachment,
  person: Person,
  day: Date,
) -> Bool {
  claim result == rulebook.may_receive(people, paper, attachment, person, day)

  match person {
    :party(id) =>
      people.parties.any(party => party.id == id and is_cleared(paper, attachment, party))
    :lawyer(id) => people.parties.any(party => {
      is_cleared(paper, attachment, party) and party.has_lawyer(id, day)
    })
  }
}

fn is_cleared(paper: Paper, attachment: Attachment, party: Party) -> Bool {
  paper.filers.has(party.id)
    or (attachment.cleared.has(party.id) and party.left_before(paper.dated) is none)
}

// Whether it went to an address that isn't known to be its recipient's, and so may be anybody's.
pub fn is_misaddressed(people: Roster, delivery: Delivery) -> Bool {
  claim result == rulebook.is_misaddressed(people, delivery)

  match delivery.method {
    :hand => false
    :email => not people.consents(delivery.to).any(consent => consent.is_for(delivery.address))
    :courier | :mail => not delivery.enclosed.is_empty()
      and not people.has_address(delivery.to, delivery.address)
      and not delivery.is_confirmed()
  }
}

// Who has a copy once it's sent: its recipient, or else whoever has the address that it strayed to.
// A blank address names nobody else, so filling in the recipient's doesn't reopen a leak.
pub data Holder { to: Person, stray_address: Text? }

pub fn holder(people: Roster, delivery: Delivery) -> Holder {
  (to, address) = (delivery.to, delivery.address)
  if address.is_blank() or not is_misaddressed(people, delivery) {
    return Holder { to, stray_address: none }
  }

  Holder {
    to,
    stray_address: if delivery.method == :email { address.lower_ascii() } else { address },
  }
}

// Confirming a stray copy's address only puts a name to whoever has it, so it doesn't change hands.
pub fn is_held_by(people: Roster, delivery: Delivery, someone: Holder) -> Bool {
  someone == holder(people, delivery)
    or (delivery.is_confirmed()
      and someone == Holder { to: delivery.to, stray_address: delivery.address })
}

// The sealed attachments that this delivery shouldn't have carried, going by the people and the
// clearances as they now stand. It makes no difference whether it was valid as service.
pub fn misdirected_by(people: Roster, paper: Paper, delivery: Delivery) -> List<Attachment> {
  claim result == paper.sealed.filter(it => rulebook.is_misdirected(people, paper, delivery, it))

  paper.sealed.filter(attachment => is_misdirected(people, paper, delivery, attachment))
}

fn is_misdirected(
  people: Roster,
  paper: Paper,
  delivery: Delivery,
  attachment: Attachment,
) -> Bool {
  delivery.enclosed.has(attachment.id)
    and (is_misaddressed(people, delivery)
      or not may_receive(people, paper, attachment, delivery.to, delivery.day))
}

// Those, and any that were retrieved while they counted as misdirected.
pub fn leaked_by(people: Roster, paper: Paper, delivery: Delivery) -> List<Attachment> {
  claim result
    == paper.sealed.filter(attachment => rulebook.leaks(people, paper, delivery, attachment))

  paper.sealed.filter(attachment => {
    delivery.is_retrieved(attachment.id) or is_misdirected(people, paper, delivery, attachment)
  })
}

// Whether the delivery's retrieval is of all that leaked, and from whoever had it.
pub fn is_all_retrieved_from_holder(people: Roster, paper: Paper, delivery: Delivery) -> Bool {
  claim result == rulebook.is_all_retrieved_from_holder(people, paper, delivery)

  leaked_by(people, paper, delivery).all(attachment => {
    delivery.is_retrieved(attachment.id) and delivery.retrieved_from is not none
  })
}

// Whether all that's known of a leak's reader is the address. Its retrieval settles that.
pub fn went_to_stranger(people: Roster, paper: Paper, delivery: Delivery) -> Bool {
  claim result == rulebook.went_to_stranger(people, paper, delivery)

  if not is_all_retrieved_from_holder(people, paper, delivery) {
    return is_misaddressed(people, delivery)
  }

  delivery.retrieved_from == :stray_address
}

// Whether it has a day of retrieval, from the day that it was sent through today.
pub fn has_day_in_range(delivery: Delivery, today: Date) -> Bool {
  delivery.retrieved_on is some(day) and delivery.day <= day and day <= today
}
