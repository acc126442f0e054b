// Why a delivery that looks as if it was meant for a party didn't serve it.
import time { Date }
import ./paper { Delivery, Paper }
import ./roster { LawyerId, Party, Roster }
import ./rulebook
import ./service { Fault }

pub type Miss =
  | former_lawyer(last_day: Date)
  | future_lawyer(first_day: Date)
  | bypassed_lawyer
  | invalid(Fault)
  | lacks_sealed
  | sealed_retrieved

// It's none if the delivery served the party, or had nothing to do with it.
pub fn miss(people: Roster, paper: Paper, delivery: Delivery, party: Party) -> Miss? {
  claim if rulebook.serves(people, paper, delivery, party) { result is none }
  claim (result is some(:former_lawyer(_)))
    == (rulebook.is_entitled(paper, party) and went_to_former_lawyer(delivery, party))

  if not paper.must_reach(party) or service.serves(people, paper, delivery, party) { return none }
  if party.is_reached_through(delivery.to, delivery.day) {
    if service.fault(people, paper, delivery) is some(fault) { return :invalid(fault) }
    has_all = paper.sealed_for(party).all(attachment => delivery.enclosed.has(attachment.id))
    return if has_all { :sealed_retrieved } else { :lacks_sealed }
  }

  match delivery.to {
    :party(id) => if id == party.id { :bypassed_lawyer } else { none }
    :lawyer(id) => outside_dates(party, id, delivery.day)
  }
}

// For a lawyer who wasn't acting for the party on this day.
fn outside_dates(party: Party, lawyer: LawyerId, day: Date) -> Miss? {
  theirs = party.engagements.filter(engagement => engagement.lawyer == lawyer)
  ended = theirs.filter(it => (it.period.through else day) < day)
  if ended.max_by(it => (it.period.through else day).day_number()) is some(latest) {
    return :former_lawyer(latest.period.through else day)
  }

  :future_lawyer((try theirs.min_by(it => it.period.from.day_number())).period.from)
}

spec fn went_to_former_lawyer(delivery: Delivery, party: Party) -> Bool {
  :lawyer(id) = delivery.to else return false
  not rulebook.acted_for(id, party, delivery.day) and any engagement in party.engagements {
    engagement.lawyer == id and engagement.period.through is some(last) and last < delivery.day
  }
}
