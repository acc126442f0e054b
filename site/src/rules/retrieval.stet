// A retrieval is of the material that was known to have leaked when it was entered, and from
// whoever then had it. If more turns out to have leaked, the certificate mustn't say that this was
// retrieved too. If less does, it has still been returned or destroyed.
import time { Date }
import ./case_file { Case, Change }
import ./change_rules
import ./paper { Attachment, AttachmentId, Delivery, Paper, Source }
import ./retrieval_rules
import ./roster { Roster }
import ./rulebook
import ./sealing

// Decides what a delivery that's being saved has down as retrieved, and from whom. While it has a
// day of retrieval, it loses no mark that it comes with or has on `paper`. `reported` has what's
// now said to have been retrieved from its holder.
pub fn with_what_was_retrieved(
  people: Roster,
  paper: Paper,
  sent: Delivery,
  reported: [AttachmentId],
) -> Delivery {
  claim retrieval_rules.has_what_was_retrieved(people, paper, sent, reported, result)

  if sent.retrieved_on is none {
    return Delivery { ..sent, retrieved: [], retrieved_from: none }
  }

  recorded = paper.deliveries.filter(it => it.id == sent.id)
  retrieved = sent.enclosed.filter(id => {
    reported.has(id) or sent.retrieved.has(id) or recorded.any(it => it.is_retrieved(id))
  })

  if not retrieved.all(id => reported.has(id) or was_already_retrieved(people, paper, sent, id)) {
    return Delivery { ..sent, retrieved, retrieved_from: none }
  }

  // Whoever it was retrieved from stays as it was, unless there's more to it or more is known of
  // them.
  standing = recorded.filter(it => {
    is_from_same_hands(people, it, sent)
      and retrieved.all(id => it.is_retrieved(id))
      and not names_reader(people, paper, it, sent)
  })

  Delivery {
    ..sent,
    retrieved,
    retrieved_from: standing.first()?.retrieved_from else source(people, sent),
  }
}

fn was_already_retrieved(people: Roster, paper: Paper, sent: Delivery, id: AttachmentId) -> Bool {
  claim result == retrieval_rules.was_already_retrieved(people, paper, sent, id)

  paper.deliveries.any(recorded => {
    recorded.id == sent.id
      and recorded.is_retrieved(id)
      and recorded.retrieved_on == sent.retrieved_on
      and is_from_same_hands(people, recorded, sent)
  })
}

// Whether the retrieval on record is from whoever has the copy as it has been corrected.
fn is_from_same_hands(people: Roster, recorded: Delivery, sent: Delivery) -> Bool {
  claim result == retrieval_rules.is_from_same_hands(people, recorded, sent)

  from = recorded.retrieved_from else return false
  sealing.is_held_by(people, sent, sealing.holder(people, recorded))
    or (from == :stray_address
      and (recorded.to, recorded.method, recorded.address) == (sent.to, sent.method, sent.address))
}

// Whether the correction shows that a stray copy went to a recipient who shouldn't have had it.
fn names_reader(people: Roster, paper: Paper, recorded: Delivery, sent: Delivery) -> Bool {
  sealing.is_misaddressed(people, recorded)
    and not sealing.is_misaddressed(people, sent)
    and not sealing.misdirected_by(people, paper, sent).is_empty()
}

pub fn source(people: Roster, sent: Delivery) -> Source {
  if sealing.is_misaddressed(people, sent) { :stray_address } else { :recipient }
}

// Once a leak has been retrieved, only a change to that delivery can hide it, alter its day, or
// have the copy serve a party that's cleared for what was retrieved.
pub proof fn outlasts_other_changes(
  case: Case,
  change: Change,
  paper: Paper,
  sent: Delivery,
  leaked: Attachment,
  today: Date,
) {
  require case.papers.has(paper) and paper.deliveries.has(sent) and paper.sealed.has(leaked)
  require rulebook.leaks(case.people, paper, sent, leaked)
  require not rulebook.is_open_leak(case.people, paper, sent, today)
  claim if case.changed(change) returns after
      and not change_rules.is_aimed_at(change, paper, sent) {
    any later in after.papers {
      later.id == paper.id and later.deliveries.has(sent) and every attachment in later.sealed {
        attachment.id != leaked.id
          or (rulebook.leaks(after.people, later, sent, attachment)
            and every party in after.people.parties {
              not (attachment.cleared.has(party.id)
                and rulebook.serves(after.people, later, sent, party))
            })
      }
    }
  }
}
