// What opening an old case does to its papers, written a second time for the prover. As in
// rulebook.stet, none of this runs, and it calls none of the code's helpers.
import ./paper { Attachment, Delivery, Paper }
import ./roster { Roster }
import ./rulebook

// `after` is a paper from a version 4 case. Each retrieval is of just what its delivery misdirects,
// and from whoever has it. So the same material leaks, to the same reader, and no party loses its
// service.
pub spec fn is_from_version_4(people: Roster, paper: Paper, after: Paper) -> Bool {
  identical(after, Paper { ..paper, deliveries: after.deliveries })
    and after.deliveries.size == paper.deliveries.size
    and every at, sent in paper.deliveries {
      is_delivery_from_version_4(people, paper, sent, after.deliveries[at])
    }
}

spec fn is_delivery_from_version_4(
  people: Roster,
  paper: Paper,
  sent: Delivery,
  kept: Delivery,
) -> Bool {
  identical(kept, Delivery {
    ..sent,
    retrieved: kept.retrieved,
    retrieved_from: kept.retrieved_from,
  })
    and (every attachment in paper.sealed {
      has_leaked = rulebook.is_misdirected(people, paper, sent, attachment)
      rulebook.leaks(people, paper, kept, attachment) == has_leaked
        and rulebook.is_retrieved_from_holder(kept, attachment.id)
          == (has_leaked and sent.retrieved_on is not none)
    })
    and (if rulebook.is_leak(people, paper, kept) {
      rulebook.went_to_stranger(people, paper, kept) == rulebook.is_misaddressed(people, sent)
    })
    and every party in people.parties {
      rulebook.serves(people, paper, kept, party)
        == rulebook.serves(people, paper, Delivery { ..sent, retrieved_on: none }, party)
    }
}

// `after` is a paper from a version 1 case, less just those retrievals that don't account for all
// that now leaks. They're of what then counted as leaked.
pub spec fn is_from_version_1(people: Roster, paper: Paper, after: Paper) -> Bool {
  identical(after, Paper { ..paper, deliveries: after.deliveries })
    and after.deliveries.size == paper.deliveries.size
    and every at, delivery in paper.deliveries {
      was_all_known = every attachment in paper.sealed {
        not rulebook.is_misdirected(people, paper, delivery, attachment)
          or leaked_in_version_1(people, paper, delivery, attachment)
      }

      identical(
        after.deliveries[at],
        if was_all_known { delivery } else { Delivery { ..delivery, retrieved_on: none } },
      )
    }
}

// For an attachment that's enclosed. Only an email could stray, and no clearance lapsed.
pub spec fn leaked_in_version_1(
  people: Roster,
  paper: Paper,
  delivery: Delivery,
  attachment: Attachment,
) -> Bool {
  (delivery.method == :email and rulebook.is_misaddressed(people, delivery))
    or not any party in people.parties {
      (paper.filers.has(party.id) or attachment.cleared.has(party.id)) and match delivery.to {
        :party(id) => id == party.id
        :lawyer(id) => rulebook.acted_for(id, party, delivery.day)
      }
    }
}
