// Which deliveries count, whom they serve, and when each party's reply is due.
import time { Date }
import ./calendar { Calendar }
import ./filing_rules
import ./paper { Delivery, Paper }
import ./retrieval
import ./roster { Party, Roster }
import ./rulebook
import ./sealing

// Why a delivery counts for nobody, whoever it went to.
pub type Fault =
  | undelivered(Date)
  | before_paper
  | astray
  | no_consent
  | wrong_email
  | sealed_by_email

pub fn fault(people: Roster, paper: Paper, delivery: Delivery) -> Fault? {
  claim (result is none) == rulebook.is_valid(people, paper, delivery)

  if delivery.undelivered_on is some(day) { return :undelivered(day) }
  if delivery.day < paper.dated { return :before_paper }
  if delivery.method != :email {
    return if sealing.is_misaddressed(people, delivery) { :astray } else { none }
  }

  consents = people.consents(delivery.to).filter(consent => consent.period.has(delivery.day))
  if consents.is_empty() { return :no_consent }
  if not consents.any(consent => consent.is_for(delivery.address)) { return :wrong_email }
  if not delivery.enclosed.is_empty() { return :sealed_by_email }
  none
}

pub fn covers(people: Roster, paper: Paper, delivery: Delivery, party: Party) -> Bool {
  claim result == rulebook.covers(people, paper, delivery, party)

  paper.must_reach(party)
    and party.is_reached_through(delivery.to, delivery.day)
    and fault(people, paper, delivery) is none
}

pub fn covered_parties(people: Roster, paper: Paper, delivery: Delivery) -> List<Party> {
  // A valid delivery to a lawyer covers exactly the entitled parties that they then acted for.
  claim if delivery.to is :lawyer(id) and rulebook.is_valid(people, paper, delivery) {
    result == people.parties.filter(party => {
      rulebook.is_entitled(paper, party) and rulebook.acted_for(id, party, delivery.day)
    })
  }

  claim result == people.parties.filter(party => rulebook.covers(people, paper, delivery, party))

  people.parties.filter(party => covers(people, paper, delivery, party))
}

// A party that's covered is still not served if its copy lacks a sealed attachment that it's owed,
// or if that has been returned or destroyed.
pub fn serves(people: Roster, paper: Paper, delivery: Delivery, party: Party) -> Bool {
  claim result == rulebook.serves(people, paper, delivery, party)

  covers(people, paper, delivery, party) and paper.sealed_for(party).all(attachment => {
    delivery.enclosed.has(attachment.id) and not retrieval.is_retrieved(delivery, attachment.id)
  })
}

pub fn unserved(people: Roster, paper: Paper) -> List<Party> {
  claim result == people.parties.filter(party => rulebook.is_missed(people, paper, party))

  people.parties.filter(party => {
    paper.must_reach(party) and not paper.deliveries.any(it => serves(people, paper, it, party))
  })
}

pub type Reply = not_needed | due(Date) | off_calendar

// The delivery that served a party, and what follows from it.
pub data Service { delivery: Delivery, reply: Reply }

// If a party was served more than once, the service that was complete first is the one that counts.
// In a tie it's the one that was filed, so that a spare copy doesn't call for an amendment.
pub fn service_on(people: Roster, court: Calendar, paper: Paper, party: Party) -> Service? {
  claim (result is not none) == rulebook.is_served(people, paper, party)
  claim if result is some(service) { rulebook.is_service(people, court, paper, party, service) }

  claim if result is some(service) {
    filing_rules.prefers_cited(people, paper, party, service.delivery)
  }

  // Nobody's time to reply runs from a copy that came back.
  claim if result is some(service) { service.delivery.undelivered_on is none }

  serving = paper.deliveries.filter(delivery => serves(people, paper, delivery, party))
  first = try serving.min_by(it => it.completed())
  tied = serving.filter(it => it.completed() == first.completed())
  delivery = tied.first_where(it => paper.was_filed_for(party, it)) else first
  Service { delivery, reply: reply_to(court, paper, delivery) }
}

fn reply_to(court: Calendar, paper: Paper, delivery: Delivery) -> Reply {
  claim rulebook.is_reply(court, paper, delivery, result)

  allowance = paper.kind.allowance else return :not_needed
  :due(court.deadline(delivery.completed(), allowance) else return :off_calendar)
}
