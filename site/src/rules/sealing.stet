// Who may be sent a sealed attachment, and which deliveries sent one to somebody else.
import time { Date }
import ./paper { Attachment, Delivery, Paper }
import ./roster { Party, Person, Roster }
import ./rulebook

pub fn may_receive(
  people: Roster,
  paper: Paper,
  attachment: Attachment,
  person: Person,
  day: Date,
) -> Bool {
  claim result == rulebook.may_receive(people, paper, attachment, person, day)

  match person {
    :party(id) => attachment.cleared.has(id) or paper.filers.has(id)
    :lawyer(id) => people.parties.any(party => {
      is_cleared(paper, attachment, party) and party.has_lawyer(id, day)
    })
  }
}

fn is_cleared(paper: Paper, attachment: Attachment, party: Party) -> Bool {
  attachment.cleared.has(party.id) or paper.filers.has(party.id)
}

// Whether it was emailed to an address that its recipient has never given, which may be anybody's.
pub fn is_misaddressed(people: Roster, delivery: Delivery) -> Bool {
  claim result == rulebook.is_misaddressed(people, delivery)

  delivery.method == :email
    and not people.consents(delivery.to).any(consent => consent.is_for(delivery.address))
}

// Who has a copy once it's sent: its recipient, or else whoever has the address that it strayed to.
pub data Holder { to: Person, stray_address: Text? }

pub fn holder(people: Roster, delivery: Delivery) -> Holder {
  Holder {
    to: delivery.to,
    stray_address: if is_misaddressed(people, delivery) {
      delivery.address.lower_ascii()
    } else {
      none
    },
  }
}

// The sealed attachments that this delivery put in the wrong hands. It makes no difference whether
// the delivery was valid as service.
pub fn leaked_by(people: Roster, paper: Paper, delivery: Delivery) -> List<Attachment> {
  claim result
    == paper.sealed.filter(attachment => rulebook.leaks(people, paper, delivery, attachment))

  paper.sealed.filter(attachment => {
    delivery.enclosed.has(attachment.id)
      and (is_misaddressed(people, delivery)
        or not may_receive(people, paper, attachment, delivery.to, delivery.day))
  })
}

pub fn is_retrieved(delivery: Delivery, today: Date) -> Bool {
  delivery.retrieved_on is some(day) and delivery.day <= day and day <= today
}
