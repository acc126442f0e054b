// Decides whether service of a paper can be certified, and what the certificate then states.
import time { Date }
import ./calendar { Calendar }
import ./filing_rules
import ./paper { Confirmation, Delivery, Paper }
import ./retrieval
import ./roster { Party, Roster }
import ./rulebook
import ./sealing
import ./service { Service }

pub data Entry { party: Party, service: Service }

// No other file can make one of these, so whatever shows a certificate got it from `certify`.
pub type Certificate {
  pub readonly signed_on: Date,
  pub readonly entries: List<Entry>,
  // The deliveries that took sealed material to the wrong person. It has all been retrieved.
  pub readonly disclosures: List<Delivery>,
  pub readonly undelivered: List<Delivery>,
}

// Something that has to be put right before the certificate can be signed.
pub type Obstacle =
  | nobody_to_serve
  | unserved(Party)
  | leak(Delivery)
  | not_yet_sent(Delivery)
  | no_address(Delivery)

pub fn obstacles(people: Roster, paper: Paper, today: Date) -> List<Obstacle> {
  claim result.is_empty() == rulebook.can_certify(people, paper, today)
  claim every party in people.parties {
    result.has(:unserved(party)) == rulebook.is_missed(people, paper, party)
  }

  claim every delivery in paper.deliveries {
    result.has(:leak(delivery)) == rulebook.is_open_leak(people, paper, delivery, today)
  }

  leaks = leaking(people, paper).filter(delivery => {
    retrieval.leak_closed_on(people, paper, delivery, today) is none
  })

  early = paper.deliveries.filter(delivery => today < delivery.day)
  blank = paper.deliveries.filter(delivery => delivery.address.is_blank())
  prove leaks.is_empty()
    == every it in paper.deliveries { not rulebook.is_open_leak(people, paper, it, today) }
  prove blank.is_empty() == every it in paper.deliveries { not it.address.is_blank() }
  prove early.is_empty() == every it in paper.deliveries { it.day <= today }

  var found = leaks.map(delivery => Obstacle.leak(delivery))
  found.append(service.unserved(people, paper).map(party => Obstacle.unserved(party)))
  found.append(early.map(delivery => Obstacle.not_yet_sent(delivery)))
  found.append(blank.map(delivery => Obstacle.no_address(delivery)))
  if not people.parties.any(party => paper.must_reach(party)) { found.push(:nobody_to_serve) }
  found
}

pub fn certify(people: Roster, court: Calendar, paper: Paper, today: Date) -> Certificate? {
  claim never panics
  claim (result is not none) == rulebook.can_certify(people, paper, today)
  claim if result is some(signed) {
    signed.signed_on == today
      and signed.entries.map(entry => entry.party)
        == people.parties.filter(party => rulebook.is_entitled(paper, party))
      and (every entry in signed.entries {
        rulebook.is_service(people, court, paper, entry.party, entry.service)
          and filing_rules.prefers_cited(people, paper, entry.party, entry.service.delivery)
      })
      and signed.disclosures
        == paper.deliveries.filter(delivery => rulebook.is_leak(people, paper, delivery))
  }

  // Nobody swears to a copy that hasn't been sent, or that went behind a lawyer's back, or that
  // went to a lawyer whose work for the party was over.
  claim if result is some(signed) {
    every entry in signed.entries {
      sent = entry.service.delivery
      sent.day <= today and match sent.to {
        :party(id) => id == entry.party.id
          and not entry.party.engagements.any(it => rulebook.is_within(it.period, sent.day))
        :lawyer(id) => entry.party.engagements.any(
          it => it.lawyer == id and (it.period.through else sent.day) >= sent.day
        )
      }
    }
  }

  // The court is told of any sealed material that was emailed to a stranger.
  claim if result is some(signed) {
    known = people.parties.map(it => it.contact) + people.lawyers.map(it => it.contact)
    every sent in paper.deliveries {
      if sent.method == :email and paper.sealed.any(it => sent.enclosed.has(it.id)) {
        signed.disclosures.has(sent) or any contact in known {
          contact.consents.any(it => it.email.lower_ascii() == sent.address.lower_ascii())
        }
      }
    }
  }

  // Sealed material that was posted where nobody says that its recipient is has been retrieved. The
  // court is told of it, and nobody is said to have been served by it.
  claim if result is some(signed) {
    every sent in paper.deliveries {
      if sent.method is :courier | :mail and paper.sealed.any(it => sent.enclosed.has(it.id)) {
        people.parties.any(it => sent.to == :party(it.id) and it.contact.address == sent.address)
          or people.lawyers.any(
            it => sent.to == :lawyer(it.id) and it.contact.address == sent.address
          )
          or sent.confirmation == Confirmation { to: sent.to, address: sent.address }
          or (sent.retrieved_on is not none
            and signed.disclosures.has(sent)
            and signed.entries.all(entry => entry.service.delivery != sent))
      }
    }
  }

  // Sealed material that's still out is with a filer or a party that hadn't left, or their lawyer.
  claim if result is not none {
    every sent in paper.deliveries {
      if sent.retrieved_on is none and paper.sealed.any(it => sent.enclosed.has(it.id)) {
        any party in people.parties {
          has_left = party.in_case.through is some(last) and last < paper.dated
          (paper.filers.has(party.id) or not has_left)
            and (sent.to == :party(party.id)
              or party.engagements.any(it => sent.to == :lawyer(it.lawyer)))
        }
      }
    }
  }

  // The court is told of all that was returned or destroyed, and no party that's owed any of it is
  // said to have been served by that copy.
  claim if result is some(signed) {
    every sent in paper.deliveries {
      every attachment in paper.sealed {
        if rulebook.is_retrieved(sent, attachment.id) {
          signed.disclosures.has(sent) and every entry in signed.entries {
            entry.service.delivery != sent or not attachment.cleared.has(entry.party.id)
          }
        }
      }
    }
  }

  // The court is told of every copy that came back, and nobody is said to have been served by one.
  claim if result is some(signed) {
    signed.undelivered == paper.deliveries.filter(sent => sent.undelivered_on is not none)
      and signed.entries.all(entry => entry.service.delivery.undelivered_on is none)
  }

  // No address that the certificate gives is blank.
  claim if result is some(signed) {
    signed.entries.all(entry => not entry.service.delivery.address.is_blank())
      and signed.disclosures.all(sent => not sent.address.is_blank())
      and signed.undelivered.all(sent => not sent.address.is_blank())
  }

  // Nobody is told that their reply is due on a closed day.
  claim if result is some(signed) {
    every entry in signed.entries {
      if entry.service.reply is :due(day) { court.is_open(day) }
    }
  }

  if not obstacles(people, paper, today).is_empty() { return none }

  entitled = people.parties.filter(party => paper.must_reach(party))
  entries = entitled.map(party => Entry {
    party,
    service: service.service_on(people, court, paper, party) else panic("nobody is unserved"),
  })

  undelivered = paper.deliveries.filter(delivery => delivery.undelivered_on is not none)
  Certificate { signed_on: today, entries, disclosures: leaking(people, paper), undelivered }
}

fn leaking(people: Roster, paper: Paper) -> List<Delivery> {
  claim result == paper.deliveries.filter(delivery => rulebook.is_leak(people, paper, delivery))

  paper.deliveries.filter(delivery => not sealing.leaked_by(people, paper, delivery).is_empty())
}
