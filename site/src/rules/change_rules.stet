// The rules for changing a case, written a second time for the prover. As in rulebook.stet, none of
// this runs, and it calls none of the code's helpers.
import ./case_file { Case, Change }
import ./paper { AttachmentId, Delivery, Paper, PaperId }
import ./roster { Roster }
import ./rulebook

// The case has this attachment down as leaked by this delivery, and as retrieved from the same
// person on the same day.
pub spec fn was_retrieved(
  case: Case,
  id: PaperId,
  delivery: Delivery,
  leaked: AttachmentId,
) -> Bool {
  any paper in case.papers {
    paper.id == id and any recorded in paper.deliveries {
      recorded.id == delivery.id
        and recorded.to == delivery.to
        and recorded.retrieved_on == delivery.retrieved_on
        and any attachment in paper.sealed {
          attachment.id == leaked and rulebook.leaks(case.people, paper, recorded, attachment)
        }
    }
  }
}

pub spec fn reports_back(
  change: Change,
  id: PaperId,
  delivery: Delivery,
  leaked: AttachmentId,
) -> Bool {
  change is :put_delivery(paper, sent, returned)
    and paper == id
    and sent.id == delivery.id
    and returned.has(leaked)
}

// All that the delivery leaks after the change was retrieved before it, or is reported back by it.
pub spec fn is_all_back(
  before: Case,
  change: Change,
  people: Roster,
  paper: Paper,
  delivery: Delivery,
) -> Bool {
  every attachment in paper.sealed {
    not rulebook.leaks(people, paper, delivery, attachment)
      or was_retrieved(before, paper.id, delivery, attachment.id)
      or reports_back(change, paper.id, delivery, attachment.id)
  }
}

// `after` is `paper`, less just those retrievals that no longer account for all that leaked.
pub spec fn has_leaks_reopened(
  before: Case,
  change: Change,
  people: Roster,
  paper: Paper,
  after: Paper,
) -> Bool {
  identical(after, Paper { ..paper, deliveries: after.deliveries })
    and after.deliveries.size == paper.deliveries.size
    and every at, delivery in paper.deliveries {
      identical(
        after.deliveries[at],
        if is_all_back(before, change, people, paper, delivery) {
          delivery
        } else {
          Delivery { ..delivery, retrieved_on: none }
        },
      )
    }
}
