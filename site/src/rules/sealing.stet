// Who may be sent a sealed attachment, and which deliveries sent one to somebody else.
import time { Date }
import ./paper { Attachment, Delivery, Paper }
import ./roster { Party, Person, Roster }
import ./rulebook

pub fn may_receive(
  people: Roster,
  paper: Paper,
  attachment: Attachment,
  person: Person,
  day: Date,
) -> Bool {
  claim result == rulebook.may_receive(people, paper, attachment, person, day)

  match person {
    :party(id) => attachment.cleared.has(id) or paper.filers.has(id)
    :lawyer(id) => people.parties.any(party => {
      is_cleared(paper, attachment, party) and party.has_lawyer(id, day)
    })
  }
}

fn is_cleared(paper: Paper, attachment: Attachment, party: Party) -> Bool {
  attachment.cleared.has(party.id) or paper.filers.has(party.id)
}

// The sealed attachments in this delivery that its recipient shouldn't have been sent. It makes no
// difference whether the delivery was valid as service.
pub fn leaked_by(people: Roster, paper: Paper, delivery: Delivery) -> List<Attachment> {
  claim result
    == paper.sealed.filter(attachment => rulebook.leaks(people, paper, delivery, attachment))

  paper.sealed.filter(attachment => {
    delivery.enclosed.has(attachment.id)
      and not may_receive(people, paper, attachment, delivery.to, delivery.day)
  })
}

pub fn is_retrieved(delivery: Delivery, today: Date) -> Bool {
  delivery.retrieved_on is some(day) and delivery.day <= day and day <= today
}
