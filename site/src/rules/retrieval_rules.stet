// What a change may do to a retrieval, written a second time for the prover. As in rulebook.stet,
// none of this runs, and it calls none of the code's helpers.
import ./case_file { Case, Change }
import ./paper { AttachmentId, Delivery, Paper, PaperId }
import ./roster { Roster }
import ./rulebook

// `kept` is the delivery that was sent in. While it has a day of retrieval, it loses nothing that's
// enclosed and was marked as retrieved. That's only from whoever has the copy if each part of it is
// reported, or had already been retrieved from the same hands on the same day.
pub spec fn has_what_was_retrieved(
  people: Roster,
  paper: Paper,
  sent: Delivery,
  reported: [AttachmentId],
  kept: Delivery,
) -> Bool {
  identical(kept, Delivery {
    ..sent,
    retrieved: kept.retrieved,
    retrieved_from: kept.retrieved_from,
  })
    and (every id: AttachmentId {
      was_marked = any it in paper.deliveries { it.id == sent.id and rulebook.is_retrieved(it, id) }
      kept.retrieved.has(id)
        == (sent.retrieved_on is not none
          and sent.enclosed.has(id)
          and (was_marked or sent.retrieved.has(id) or reported.has(id)))
    })
    and (kept.retrieved_from is not none)
      == (sent.retrieved_on is not none and every id in kept.retrieved {
        reported.has(id) or was_already_retrieved(people, paper, sent, id)
      })
}

// The paper has this attachment down as retrieved from the same hands on the same day.
pub spec fn was_already_retrieved(
  people: Roster,
  paper: Paper,
  delivery: Delivery,
  id: AttachmentId,
) -> Bool {
  any recorded in paper.deliveries {
    recorded.id == delivery.id
      and rulebook.is_retrieved(recorded, id)
      and recorded.retrieved_on == delivery.retrieved_on
      and is_from_same_hands(people, recorded, delivery)
  }
}

// All that counts as retrieved after the change was so before it, or is reported by it.
pub spec fn retrieves_only_reported(before: Case, change: Change, after: Case) -> Bool {
  every paper in after.papers {
    every delivery in paper.deliveries {
      every id in delivery.retrieved {
        not rulebook.is_retrieved_from_holder(delivery, id)
          or was_retrieved_in(before, paper.id, delivery, id)
          or reports_retrieval(change, paper.id, delivery, id)
      }
    }
  }
}

spec fn was_retrieved_in(
  case: Case,
  id: PaperId,
  delivery: Delivery,
  leaked: AttachmentId,
) -> Bool {
  any paper in case.papers {
    paper.id == id and was_already_retrieved(case.people, paper, delivery, leaked)
  }
}

// What was retrieved from a stray address stays so, whether or not that's confirmed afterwards.
pub spec fn is_from_same_hands(people: Roster, earlier: Delivery, later: Delivery) -> Bool {
  is_sent_alike =
    earlier.to == later.to and earlier.method == later.method and earlier.address == later.address
  match earlier.retrieved_from {
    some(:stray_address) => is_sent_alike or are_in_same_hands(people, earlier, later)
    some(:recipient) => are_in_same_hands(people, earlier, later)
    none => false
  }
}

// A copy that strayed to an address is with whoever has that address, even if that's later
// confirmed to be its recipient. Any other copy is with its recipient.
spec fn are_in_same_hands(people: Roster, earlier: Delivery, later: Delivery) -> Bool {
  earlier.to == later.to
    and if has_stray_address(people, earlier) {
      (has_stray_address(people, later) or rulebook.is_confirmed(later))
        and destination(earlier) == destination(later)
    } else {
      not has_stray_address(people, later)
    }
}

spec fn has_stray_address(people: Roster, delivery: Delivery) -> Bool {
  rulebook.is_misaddressed(people, delivery) and not delivery.address.is_blank()
}

// Capitals make no difference to an email's address.
spec fn destination(delivery: Delivery) -> Text {
  if delivery.method == :email { delivery.address.lower_ascii() } else { delivery.address }
}

spec fn reports_retrieval(
  change: Change,
  id: PaperId,
  delivery: Delivery,
  leaked: AttachmentId,
) -> Bool {
  change is :put_delivery(paper, sent, reported)
    and paper == id
    and sent.id == delivery.id
    and reported.has(leaked)
}
