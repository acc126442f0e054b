// A retrieval is of the material that was known to have leaked when it was entered. If a correction
// shows that more did, the certificate mustn't say that this came back too.
import time { Date }
import ./case_file { Case, Change }
import ./change_rules
import ./paper { Attachment, AttachmentId, Delivery, Paper, PaperId }
import ./roster { Party, Period, Roster }
import ./rulebook
import ./sealing

// The delivery, without its retrieval unless that accounts for all that it now leaks. `returned`
// has the attachments that are being reported back, beyond those on record in the case `before`.
pub fn reviewed(
  before: Case,
  people: Roster,
  paper: Paper,
  delivery: Delivery,
  returned: [AttachmentId],
) -> Delivery {
  if delivery.retrieved_on is none { return delivery }

  is_all_back = sealing.leaked_by(people, paper, delivery).all(leaked => {
    returned.has(leaked.id) or had_come_back(before, paper.id, delivery, leaked.id)
  })

  if is_all_back { delivery } else { Delivery { ..delivery, retrieved_on: none } }
}

fn had_come_back(case: Case, id: PaperId, delivery: Delivery, attachment: AttachmentId) -> Bool {
  claim result == change_rules.was_retrieved(case, id, delivery, attachment)

  case.papers.any(
    paper => paper.id == id and paper.deliveries.any(recorded => {
      recorded.id == delivery.id
        and sealing.is_held_by(case.people, delivery, sealing.holder(case.people, recorded))
        and recorded.retrieved_on == delivery.retrieved_on
        and sealing.leaked_by(case.people, paper, recorded).any(leaked => leaked.id == attachment)
    })
  )
}

// Once a leak has been retrieved, only a change to that delivery can hide it, alter its day, or
// have the copy serve a party that's cleared for what came back.
pub proof fn outlasts_other_changes(
  case: Case,
  change: Change,
  paper: Paper,
  sent: Delivery,
  leaked: Attachment,
  today: Date,
) {
  require case.papers.has(paper) and paper.deliveries.has(sent) and paper.sealed.has(leaked)
  require rulebook.leaks(case.people, paper, sent, leaked)
  require not rulebook.is_open_leak(case.people, paper, sent, today)
  claim if case.changed(change) returns after
      and not change_rules.is_aimed_at(change, paper, sent) {
    any later in after.papers {
      later.id == paper.id and later.deliveries.has(sent) and every attachment in later.sealed {
        attachment.id != leaked.id
          or (rulebook.leaks(after.people, later, sent, attachment)
            and every party in after.people.parties {
              not (attachment.cleared.has(party.id)
                and rulebook.serves(after.people, later, sent, party))
            })
      }
    }
  }
}

// A paper from a version 1 case, less the retrievals that don't account for all that now leaks.
pub fn upgraded(people: Roster, paper: Paper) -> Paper {
  claim change_rules.is_upgrade(people, paper, result)

  deliveries = paper.deliveries.map(sent => {
    leaked = sealing.leaked_by(people, paper, sent)
    is_all_back = leaked.all(attachment => leaked_in_version_1(people, paper, sent, attachment))
    if is_all_back { sent } else { Delivery { ..sent, retrieved_on: none } }
  })

  Paper { ..paper, deliveries }
}

// For an attachment that's enclosed. Only an email could stray then, and no clearance lapsed.
fn leaked_in_version_1(
  people: Roster,
  paper: Paper,
  sent: Delivery,
  attachment: Attachment,
) -> Bool {
  claim result == change_rules.leaked_in_version_1(people, paper, sent, attachment)

  parties = people.parties.map(it => Party { ..it, in_case: Period { from: it.in_case.from } })
  (sent.method == :email and sealing.is_misaddressed(people, sent))
    or not sealing.may_receive(Roster { ..people, parties }, paper, attachment, sent.to, sent.day)
}
