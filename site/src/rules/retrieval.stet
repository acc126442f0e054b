// Sealed material that leaked and was then returned or destroyed, which the code calls retrieved. A
// copy that "came back" is an undelivered one, and by rule 9 that's no retrieval.
//
// A retrieval is of the material that was known to have leaked when it was entered, and from
// whoever then had it. If more turns out to have leaked, the certificate mustn't say that this was
// retrieved too. If less does, it has still been returned or destroyed.
import time { Date }
import ./case_file { Case, Change }
import ./change_rules
import ./filing { Reader }
import ./paper { Attachment, AttachmentId, Delivery, Paper }
import ./retrieval_rules
import ./roster { Person, Roster }
import ./rulebook
import ./sealing

// Three types say who had a leak, since each has to outlast different changes.
// - A Holder is worked out from the people as they now stand, and is never saved. Comparing two
//   shows whether a correction puts a copy in other hands.
// - A Source is saved with the delivery, so that a later move can't change whom it was retrieved
//   from. It has no person or address, since the delivery has those.
// - A Reader, in filing.stet, is saved with a filing. It has its own copy of the person or the
//   address, since the delivery may be corrected or deleted.

// Who has a copy once it's sent: its recipient, or else whoever has the address that it strayed to.
pub data Holder { to: Person, stray_address: Text? }

// Which of those two a leak was retrieved from.
pub type Source = recipient | stray_address

// A blank address names nobody else, so filling in the recipient's doesn't reopen a leak.
fn holder(people: Roster, delivery: Delivery) -> Holder {
  (to, address) = (delivery.to, delivery.address)
  if address.is_blank() or not sealing.is_misaddressed(people, delivery) {
    return Holder { to, stray_address: none }
  }

  Holder {
    to,
    stray_address: if delivery.method == :email { address.lower_ascii() } else { address },
  }
}

// Confirming a stray copy's address only puts a name to whoever has it, so it doesn't change hands.
fn is_held_by(people: Roster, delivery: Delivery, someone: Holder) -> Bool {
  someone == holder(people, delivery)
    or (delivery.is_confirmed()
      and someone == Holder { to: delivery.to, stray_address: delivery.address })
}

pub fn source(people: Roster, sent: Delivery) -> Source {
  if sealing.is_misaddressed(people, sent) { :stray_address } else { :recipient }
}

// Whom a leak is said to have gone to. Once all of it has been retrieved, that settles it.
pub fn reader(people: Roster, paper: Paper, delivery: Delivery) -> Reader {
  claim if rulebook.went_to_stranger(people, paper, delivery) {
    result == :stranger(delivery.address)
  } else {
    result == :recipient(delivery.to)
  }

  has_strayed = if is_all_retrieved_from_holder(people, paper, delivery) {
    delivery.retrieved_from == :stray_address
  } else {
    sealing.is_misaddressed(people, delivery)
  }

  if has_strayed { :stranger(delivery.address) } else { :recipient(delivery.to) }
}

// Whether this attachment is marked as returned or destroyed.
pub fn is_retrieved(delivery: Delivery, id: AttachmentId) -> Bool {
  claim result == rulebook.is_retrieved(delivery, id)

  delivery.retrieved_on is not none and delivery.enclosed.has(id) and delivery.retrieved.has(id)
}

pub fn retrieved_in(paper: Paper, delivery: Delivery) -> List<Attachment> {
  paper.sealed.filter(attachment => is_retrieved(delivery, attachment.id))
}

// Whether the delivery's retrieval is of all that leaked, and from whoever had it.
pub fn is_all_retrieved_from_holder(people: Roster, paper: Paper, delivery: Delivery) -> Bool {
  claim result == rulebook.is_all_retrieved_from_holder(people, paper, delivery)

  sealing.leaked_by(people, paper, delivery).all(attachment => {
    is_retrieved(delivery, attachment.id) and delivery.retrieved_from is not none
  })
}

// Whether it has a day of retrieval, from the day that it was sent through today.
pub fn has_day_in_range(delivery: Delivery, today: Date) -> Bool {
  delivery.retrieved_on is some(day) and delivery.day <= day and day <= today
}

// The day on which the delivery's leak was closed. It's none while the leak is open.
pub fn leak_closed_on(people: Roster, paper: Paper, delivery: Delivery, today: Date) -> Date? {
  claim if rulebook.is_leak(people, paper, delivery) {
    (result is none) == rulebook.is_open_leak(people, paper, delivery, today)
  }

  claim result is none or result == delivery.retrieved_on

  if not has_day_in_range(delivery, today) { return none }
  if is_all_retrieved_from_holder(people, paper, delivery) { delivery.retrieved_on } else { none }
}

// The assistant's word that these attachments were retrieved, and from whom.
pub data Report { from: Holder, leaked: List<AttachmentId> }

pub fn report_on(people: Roster, paper: Paper, delivery: Delivery) -> Report {
  Report {
    from: holder(people, delivery),
    leaked: sealing.leaked_by(people, paper, delivery).map(attachment => attachment.id),
  }
}

// The report's attachments, unless the delivery has since been corrected to be in other hands.
pub fn Report.from_holder_of(self, people: Roster, delivery: Delivery) -> List<AttachmentId> {
  if is_held_by(people, delivery, @from) { @leaked } else { [] }
}

// Decides what a delivery that's being saved has down as retrieved, and from whom. While it has a
// day of retrieval, it loses no mark that it comes with or has on `paper`. `reported` has what's
// now said to have been retrieved from its holder.
pub fn with_what_was_retrieved(
  people: Roster,
  paper: Paper,
  sent: Delivery,
  reported: [AttachmentId],
) -> Delivery {
  claim retrieval_rules.has_what_was_retrieved(people, paper, sent, reported, result)

  if sent.retrieved_on is none {
    return Delivery { ..sent, retrieved: [], retrieved_from: none }
  }

  recorded = paper.deliveries.filter(it => it.id == sent.id)
  retrieved = sent.enclosed.filter(id => {
    reported.has(id) or sent.retrieved.has(id) or recorded.any(it => is_retrieved(it, id))
  })

  if not retrieved.all(id => reported.has(id) or was_already_retrieved(people, paper, sent, id)) {
    return Delivery { ..sent, retrieved, retrieved_from: none }
  }

  // Its source stays as it was, unless more has been retrieved or more is known of who had it.
  standing = recorded.filter(it => {
    is_from_same_hands(people, it, sent)
      and retrieved.all(id => is_retrieved(it, id))
      and not names_reader(people, paper, it, sent)
  })

  Delivery {
    ..sent,
    retrieved,
    retrieved_from: standing.first()?.retrieved_from else source(people, sent),
  }
}

fn was_already_retrieved(people: Roster, paper: Paper, sent: Delivery, id: AttachmentId) -> Bool {
  claim result == retrieval_rules.was_already_retrieved(people, paper, sent, id)

  paper.deliveries.any(recorded => {
    recorded.id == sent.id
      and is_retrieved(recorded, id)
      and recorded.retrieved_on == sent.retrieved_on
      and is_from_same_hands(people, recorded, sent)
  })
}

// Whether the retrieval on record is from whoever has the copy as it has been corrected.
fn is_from_same_hands(people: Roster, recorded: Delivery, sent: Delivery) -> Bool {
  claim result == retrieval_rules.is_from_same_hands(people, recorded, sent)

  from = recorded.retrieved_from else return false
  is_held_by(people, sent, holder(people, recorded))
    or (from == :stray_address
      and (recorded.to, recorded.method, recorded.address) == (sent.to, sent.method, sent.address))
}

// Whether the correction shows that a stray copy went to a recipient who shouldn't have had it.
fn names_reader(people: Roster, paper: Paper, recorded: Delivery, sent: Delivery) -> Bool {
  sealing.is_misaddressed(people, recorded)
    and not sealing.is_misaddressed(people, sent)
    and not sealing.misdirected_by(people, paper, sent).is_empty()
}

// Once a leak has been retrieved, only a change to that delivery can hide it, alter its day, or
// have the copy serve a party that's cleared for what was retrieved.
pub proof fn outlasts_other_changes(
  case: Case,
  change: Change,
  paper: Paper,
  sent: Delivery,
  leaked: Attachment,
  today: Date,
) {
  require case.papers.has(paper) and paper.deliveries.has(sent) and paper.sealed.has(leaked)
  require rulebook.leaks(case.people, paper, sent, leaked)
  require not rulebook.is_open_leak(case.people, paper, sent, today)
  claim if case.changed(change) returns after
      and not change_rules.is_aimed_at(change, paper, sent) {
    any later in after.papers {
      later.id == paper.id and later.deliveries.has(sent) and every attachment in later.sealed {
        attachment.id != leaked.id
          or (rulebook.leaks(after.people, later, sent, attachment)
            and every party in after.people.parties {
              not (attachment.cleared.has(party.id)
                and rulebook.serves(after.people, later, sent, party))
            })
      }
    }
  }
}
