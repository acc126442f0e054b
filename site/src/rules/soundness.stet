// What it takes for a case's records to fit together, written a second time for the prover.
import ./calendar { Calendar, Weekday }
import ./case_file { Case }
import ./extension { ReplyId }
import ./paper { Attachment, Delivery, Paper }
import ./roster { LawyerId, Party, PartyId, Roster }

pub spec fn is_sound(case: Case) -> Bool {
  is_sound_roster(case.people)
    and are_sound_papers(case.people, case.papers)
    and is_sound_court(case.court)
    and every reply, _ in case.extensions { has_paper_and_party(case, reply) }
}

pub spec fn is_sound_roster(people: Roster) -> Bool {
  people.parties.all_distinct(party => party.id)
    and people.lawyers.all_distinct(lawyer => lawyer.id)
    and names_everyone(people)
    and every party in people.parties { knows_lawyers_of(people, party) }
}

// A certificate could otherwise say that nobody was served, or through nobody.
spec fn names_everyone(people: Roster) -> Bool {
  (every party in people.parties { not party.contact.name.is_blank() })
    and every lawyer in people.lawyers { not lawyer.contact.name.is_blank() }
}

pub spec fn are_sound_papers(people: Roster, papers: [Paper]) -> Bool {
  papers.all_distinct(paper => paper.id) and every paper in papers { is_sound_paper(people, paper) }
}

pub spec fn is_sound_paper(people: Roster, paper: Paper) -> Bool {
  has_sound_particulars(people, paper)
    and paper.deliveries.all_distinct(delivery => delivery.id)
    and every delivery in paper.deliveries { is_sound_delivery(people, paper.sealed, delivery) }
}

// This is about the paper itself, and not its deliveries.
pub spec fn has_sound_particulars(people: Roster, paper: Paper) -> Bool {
  paper.filers.size > 0
    and (every id in paper.filers { has_party(people, id) })
    and paper.sealed.all_distinct(attachment => attachment.id)
    and every attachment in paper.sealed {
      every id in attachment.cleared { has_party(people, id) }
    }
}

pub spec fn is_sound_delivery(people: Roster, sealed: [Attachment], delivery: Delivery) -> Bool {
  has_enclosures_of(sealed, delivery)
    and delivery.enclosed.all_distinct(id => id)
    and (if delivery.undelivered_on is some(day) {
      delivery.method is :mail | :courier | :email and delivery.day <= day
    })
    and match delivery.to {
      :party(id) => has_party(people, id)
      :lawyer(id) => has_lawyer(people, id)
    }
}

pub spec fn is_sound_court(court: Calendar) -> Bool {
  court.first <= court.last and any weekday: Weekday { not court.closed_weekdays.has(weekday) }
}

pub spec fn knows_lawyers_of(people: Roster, party: Party) -> Bool {
  every engagement in party.engagements { has_lawyer(people, engagement.lawyer) }
}

pub spec fn has_enclosures_of(sealed: [Attachment], delivery: Delivery) -> Bool {
  every id in delivery.enclosed {
    any attachment in sealed { attachment.id == id }
  }
}

pub spec fn has_paper_and_party(case: Case, reply: ReplyId) -> Bool {
  has_party(case.people, reply.party) and any paper in case.papers { paper.id == reply.paper }
}

pub spec fn has_party(people: Roster, id: PartyId) -> Bool {
  any party in people.parties { party.id == id }
}

pub spec fn has_lawyer(people: Roster, id: LawyerId) -> Bool {
  any lawyer in people.lawyers { lawyer.id == id }
}
