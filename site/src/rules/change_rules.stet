// The rules for changing a case, written a second time for the prover. As in rulebook.stet, none of
// this runs, and it calls none of the code's helpers.
import time
import ./calendar { Calendar, Weekday }
import ./case_file { Case, Change }
import ./extension { ReplyId }
import ./filing { Filing }
import ./paper { AttachmentId, Delivery, DeliveryId, Paper, PaperId }
import ./roster { LawyerId, PartyId, Person, Roster }
import ./rulebook
import ./soundness

// Which changes a sound case accepts.
pub spec fn is_valid(case: Case, change: Change) -> Bool {
  match change {
    :replace(other) => soundness.is_sound(other)
    :put_party(party) =>
      not party.contact.name.is_blank() and soundness.knows_lawyers_of(case.people, party)
    :put_lawyer(lawyer) => not lawyer.contact.name.is_blank()
    :remove_party(id) => not names_party(case, id)
    :remove_lawyer(id) => not names_lawyer(case, id)
    :put_paper(paper) =>
      soundness.has_sound_particulars(case.people, paper) and keeps_sent_attachments(case, paper)
    :put_delivery(id, sent, _) => any paper in case.papers {
      paper.id == id and soundness.is_sound_delivery(case.people, paper.sealed, sent)
    }
    :remove_paper(id) => not is_filed(case, id)
    :remove_delivery(id, _)
      | :add_filing(id, _)
      | :remove_last_filing(id) => any paper in case.papers { paper.id == id }
    :put_extension(reply, _) => soundness.has_paper_and_party(case, reply)
    :set_weekday(weekday, is_closed) => not is_closed or any other: Weekday {
      other != weekday and not case.court.closed_weekdays.has(other)
    }
    :set_caption(_) | :remove_extension(_) => true
    :close_day(_) | :reopen_day(_) | :extend_calendar(_) => true
  }
}

spec fn is_filed(case: Case, id: PaperId) -> Bool {
  any paper in case.papers { paper.id == id and paper.filings.size > 0 }
}

spec fn names_party(case: Case, id: PartyId) -> Bool {
  was_sent_to(case, :party(id)) or any paper in case.papers {
    paper.filers.has(id) or any attachment in paper.sealed { attachment.cleared.has(id) }
  }
}

spec fn names_lawyer(case: Case, id: LawyerId) -> Bool {
  was_sent_to(case, :lawyer(id)) or any party in case.people.parties {
    any engagement in party.engagements { engagement.lawyer == id }
  }
}

spec fn was_sent_to(case: Case, person: Person) -> Bool {
  any paper in case.papers {
    any delivery in paper.deliveries { delivery.to == person }
  }
}

spec fn keeps_sent_attachments(case: Case, paper: Paper) -> Bool {
  every recorded in case.papers {
    recorded.id != paper.id or every delivery in recorded.deliveries {
      soundness.has_enclosures_of(paper.sealed, delivery)
    }
  }
}

// A change makes its own edit, and nothing else. Each arm says which part of the case may differ,
// and then how.
pub spec fn is_edit(before: Case, change: Change, after: Case) -> Bool {
  (was, now) = (before.people, after.people)
  only_parties = identical(after, Case { ..before, people: Roster { ..was, parties: now.parties } })
  only_lawyers = identical(after, Case { ..before, people: Roster { ..was, lawyers: now.lawyers } })
  only_papers = identical(after, Case { ..before, papers: after.papers })
  only_extensions = identical(after, Case { ..before, extensions: after.extensions })
  only_court = identical(after, Case { ..before, court: after.court })
  only_closures = only_court
    and identical(after.court, Calendar { ..before.court, closures: after.court.closures })
  only_weekdays = only_court and identical(after.court, Calendar {
    ..before.court,
    closed_weekdays: after.court.closed_weekdays,
  })

  match change {
    :replace(other) => identical(after, other)
    :set_caption(caption) => identical(after, Case { ..before, caption })
    :put_party(party) =>
      only_parties and is_put(was.parties, now.parties, party, it => it.id == party.id)
    :remove_party(id) => identical(now.parties, was.parties.filter(it => it.id != id))
      and identical(after, Case {
        ..before,
        people: Roster { ..was, parties: now.parties },
        extensions: after.extensions,
      })
      and differs_in_extensions(before, after, change)
    :put_lawyer(lawyer) =>
      only_lawyers and is_put(was.lawyers, now.lawyers, lawyer, it => it.id == lawyer.id)
    :remove_lawyer(id) =>
      only_lawyers and identical(now.lawyers, was.lawyers.filter(it => it.id != id))
    :put_paper(paper) => only_papers and is_paper_put(before.papers, after.papers, paper)
    :remove_paper(id) => not is_filed(before, id)
      and identical(after.papers, before.papers.filter(it => it.id != id))
      and identical(after, Case { ..before, papers: after.papers, extensions: after.extensions })
      and differs_in_extensions(before, after, change)
    :put_delivery(id, sent, returned) => only_papers
      and differs_in_deliveries(before.papers, after.papers, id, (earlier, later) => {
        any kept in later.deliveries {
          is_reviewed(was, earlier, sent, returned, kept)
            and is_put(earlier.deliveries, later.deliveries, kept, it => it.id == sent.id)
        }
      })
    :remove_delivery(id, gone) => only_papers
      and differs_in_deliveries(before.papers, after.papers, id, (earlier, later) => {
        identical(later.deliveries, earlier.deliveries.filter(it => it.id != gone))
      })
    :add_filing(id, _) | :remove_last_filing(id) =>
      only_papers and differs_in_filings(before.papers, after.papers, id, change)
    :put_extension(_, _) | :remove_extension(_) =>
      only_extensions and differs_in_extensions(before, after, change)
    :close_day(closure) => only_closures
      and is_put(before.court.closures, after.court.closures, closure, it => it.day == closure.day)
    :reopen_day(day) => only_closures
      and identical(after.court.closures, before.court.closures.filter(it => it.day != day))
    :set_weekday(weekday, is_closed) => only_weekdays and every other: Weekday {
      after.court.closed_weekdays.has(other)
        == if other == weekday { is_closed } else { before.court.closed_weekdays.has(other) }
    }
    :extend_calendar(year) => only_court and is_longer_calendar(before.court, after.court, year)
  }
}

// The item takes the place of the one that it's a new version of, or else goes at the end.
pub spec fn is_put<T: Exact>(before: [T], after: [T], item: T, is_same: fn(T) -> Bool) -> Bool {
  if not before.any(is_same) { return identical(after, before + [item]) }
  any at in 0..before.size {
    is_same(before[at]) and identical(after, before.with_item_at(at, item))
  }
}

// An edited paper keeps the deliveries and filings on record, and a new one has none.
spec fn is_paper_put(before: [Paper], after: [Paper], paper: Paper) -> Bool {
  if not before.any(it => it.id == paper.id) {
    added = after.last() else return false
    return added.deliveries.size == 0
      and added.filings.size == 0
      and identical(
        after,
        before + [Paper { ..paper, deliveries: added.deliveries, filings: added.filings }],
      )
  }

  any at in 0..before.size {
    before[at].id == paper.id and identical(after, before.with_item_at(at, Paper {
      ..paper,
      deliveries: before[at].deliveries,
      filings: before[at].filings,
    }))
  }
}

spec fn differs_in_deliveries(
  before: [Paper],
  after: [Paper],
  id: PaperId,
  is_right: fn(Paper, Paper) -> Bool,
) -> Bool {
  after.size == before.size and any at in 0..before.size {
    before[at].id == id
      and identical(after, before.with_item_at(at, Paper {
        ..before[at],
        deliveries: after[at].deliveries,
      }))
      and is_right(before[at], after[at])
  }
}

spec fn differs_in_filings(before: [Paper], after: [Paper], id: PaperId, change: Change) -> Bool {
  after.size == before.size and any at in 0..before.size {
    before[at].id == id
      and identical(after, before.with_item_at(at, Paper {
        ..before[at],
        filings: after[at].filings,
      }))
      and identical(after[at].filings, filings_after(change, before[at]))
  }
}

spec fn filings_after(change: Change, paper: Paper) -> [Filing] {
  match change {
    :add_filing(id, filing) if id == paper.id => paper.filings + [filing]
    :remove_last_filing(id) if id == paper.id => paper.filings[..max(0, paper.filings.size - 1)]
    else => paper.filings
  }
}

// A paper that has filings is still there, with each as it was, unless the change unmarks the last.
pub spec fn keeps_filings(change: Change, paper: Paper, after: Case) -> Bool {
  paper.filings.size == 0 or any kept in after.papers {
    kept.id == paper.id and identical(kept.filings, filings_after(change, paper))
  }
}

spec fn differs_in_extensions(before: Case, after: Case, change: Change) -> Bool {
  every reply: ReplyId {
    if not is_aimed_at_extension(change, reply) {
      after.extensions.get(reply) == before.extensions.get(reply)
    } else if change is :put_extension(_, day) {
      after.extensions.get(reply) == day
    } else {
      not after.extensions.has(reply)
    }
  }
}

// The change sets or removes this reply's extension, deletes its paper or its party, or replaces
// the whole case.
pub spec fn is_aimed_at_extension(change: Change, reply: ReplyId) -> Bool {
  match change {
    :replace(_) => true
    :put_extension(other, _) | :remove_extension(other) => other == reply
    :remove_paper(id) => id == reply.paper
    :remove_party(id) => id == reply.party
    else => false
  }
}

// The calendar reaches into that year, and each day that it already had stays open or closed.
pub spec fn is_longer_calendar(before: Calendar, after: Calendar, year: time.Year) -> Bool {
  after.first <= before.first
    and before.last <= after.last
    and after.first.year <= year <= after.last.year
    and after.closed_weekdays == before.closed_weekdays
    and (every closure in before.closures { after.closures.has(closure) })
    and every closure in after.closures {
      before.closures.has(closure) or closure.day < before.first or before.last < closure.day
    }
}

// `kept` is the delivery that was sent in. While it has a day of retrieval, it loses nothing that's
// enclosed and was marked as retrieved. That's only from whoever has the copy if each part of it is
// reported back, or had already come back from the same hands on the same day.
pub spec fn is_reviewed(
  people: Roster,
  paper: Paper,
  sent: Delivery,
  returned: [AttachmentId],
  kept: Delivery,
) -> Bool {
  identical(kept, Delivery {
    ..sent,
    retrieved: kept.retrieved,
    retrieved_from: kept.retrieved_from,
  })
    and (every id: AttachmentId {
      was_marked = any it in paper.deliveries { it.id == sent.id and rulebook.is_retrieved(it, id) }
      kept.retrieved.has(id)
        == (sent.retrieved_on is not none
          and sent.enclosed.has(id)
          and (was_marked or sent.retrieved.has(id) or returned.has(id)))
    })
    and (kept.retrieved_from is not none)
      == (sent.retrieved_on is not none and every id in kept.retrieved {
        returned.has(id) or had_come_back(people, paper, sent, id)
      })
}

// The paper has this attachment down as retrieved from the same hands on the same day.
pub spec fn had_come_back(
  people: Roster,
  paper: Paper,
  delivery: Delivery,
  id: AttachmentId,
) -> Bool {
  any recorded in paper.deliveries {
    recorded.id == delivery.id
      and rulebook.is_retrieved(recorded, id)
      and recorded.retrieved_on == delivery.retrieved_on
      and is_from_same_hands(people, recorded, delivery)
  }
}

// All that counts as back after the change was so before it, or is reported back by it.
pub spec fn retrieves_only_reported(before: Case, change: Change, after: Case) -> Bool {
  every paper in after.papers {
    every delivery in paper.deliveries {
      every id in delivery.retrieved {
        not rulebook.is_back(delivery, id)
          or was_retrieved(before, paper.id, delivery, id)
          or reports_back(change, paper.id, delivery, id)
      }
    }
  }
}

spec fn was_retrieved(case: Case, id: PaperId, delivery: Delivery, leaked: AttachmentId) -> Bool {
  any paper in case.papers {
    paper.id == id and had_come_back(case.people, paper, delivery, leaked)
  }
}

// What came back from a stray address did so whether or not that's confirmed afterwards.
pub spec fn is_from_same_hands(people: Roster, earlier: Delivery, later: Delivery) -> Bool {
  is_sent_alike =
    earlier.to == later.to and earlier.method == later.method and earlier.address == later.address
  match earlier.retrieved_from {
    some(:stray_address) => is_sent_alike or are_in_same_hands(people, earlier, later)
    some(:recipient) => are_in_same_hands(people, earlier, later)
    none => false
  }
}

// A copy that strayed to an address is with whoever has that address, even if that's later
// confirmed to be its recipient. Any other copy is with its recipient.
spec fn are_in_same_hands(people: Roster, earlier: Delivery, later: Delivery) -> Bool {
  earlier.to == later.to
    and if has_stray_address(people, earlier) {
      (has_stray_address(people, later) or rulebook.is_confirmed(later))
        and destination(earlier) == destination(later)
    } else {
      not has_stray_address(people, later)
    }
}

spec fn has_stray_address(people: Roster, delivery: Delivery) -> Bool {
  rulebook.is_misaddressed(people, delivery) and not delivery.address.is_blank()
}

// Capitals make no difference to an email's address.
spec fn destination(delivery: Delivery) -> Text {
  if delivery.method == :email { delivery.address.lower_ascii() } else { delivery.address }
}

spec fn reports_back(
  change: Change,
  id: PaperId,
  delivery: Delivery,
  leaked: AttachmentId,
) -> Bool {
  change is :put_delivery(paper, sent, returned)
    and paper == id
    and sent.id == delivery.id
    and returned.has(leaked)
}

// The change corrects or deletes this delivery, deletes its paper, or replaces the whole case.
pub spec fn is_aimed_at(change: Change, paper: Paper, delivery: Delivery) -> Bool {
  match change {
    :replace(_) => true
    :remove_paper(id) => id == paper.id
    :put_delivery(id, sent, _) => id == paper.id and sent.id == delivery.id
    :remove_delivery(id, gone) => id == paper.id and gone == delivery.id
    else => false
  }
}

// The delivery is on record just as it was.
pub spec fn still_has(case: Case, id: PaperId, delivery: Delivery) -> Bool {
  any paper in case.papers { paper.id == id and paper.deliveries.has(delivery) }
}

// Whatever was added, corrected or deleted between `opened` and `now` is still so in `after`.
pub spec fn undoes_nothing(opened: Case, now: Case, after: Case) -> Bool {
  (opened.caption == now.caption or after.caption == now.caption)
    and keeps_edits(opened.people.parties, now.people.parties, after.people.parties, it => it.id)
    and keeps_edits(opened.people.lawyers, now.people.lawyers, after.people.lawyers, it => it.id)
    and keeps_edits(opened.court.closures, now.court.closures, after.court.closures, it => it.day)
    and keeps_paper_edits(opened, now, after)
    and keeps_delivery_edits(opened, now, after)
    and keeps_filing_edits(opened, now, after)
    and keeps_extension_edits(opened, now, after)
}

spec fn keeps_edits<T: Equal, K: Equal>(
  opened: [T],
  now: [T],
  after: [T],
  key_of: fn(T) -> K,
) -> Bool {
  (every record in now { opened.has(record) or after.has(record) }) and every record in after {
    now.any(it => key_of(it) == key_of(record))
      or not opened.any(it => key_of(it) == key_of(record))
  }
}

pub spec fn keeps_paper_edits(opened: Case, now: Case, after: Case) -> Bool {
  (every paper in now.papers {
    has_particulars(opened, paper) or has_particulars(after, paper)
  })
    and every paper in after.papers {
      now.papers.any(it => it.id == paper.id) or not opened.papers.any(it => it.id == paper.id)
    }
}

// The case has this paper as it is, leaving aside its deliveries and filings.
spec fn has_particulars(case: Case, paper: Paper) -> Bool {
  any other in case.papers {
    Paper { ..other, deliveries: paper.deliveries, filings: paper.filings } == paper
  }
}

pub spec fn keeps_delivery_edits(opened: Case, now: Case, after: Case) -> Bool {
  (every paper in now.papers {
    every delivery in paper.deliveries {
      opened.papers.any(it => it.id == paper.id and it.deliveries.has(delivery))
        or still_has(after, paper.id, delivery)
    }
  })
    and every paper in after.papers {
      every delivery in paper.deliveries {
        has_delivery(now, paper.id, delivery.id) or not has_delivery(opened, paper.id, delivery.id)
      }
    }
}

// If a paper's filings have changed since `opened`, the change leaves them as they now are.
pub spec fn keeps_filing_edits(opened: Case, now: Case, after: Case) -> Bool {
  every paper in now.papers {
    has_filings_of(opened, paper) or has_filings_of(after, paper)
  }
}

pub spec fn keeps_extension_edits(opened: Case, now: Case, after: Case) -> Bool {
  every reply: ReplyId {
    opened.extensions.get(reply) == now.extensions.get(reply)
      or after.extensions.get(reply) == now.extensions.get(reply)
  }
}

spec fn has_filings_of(case: Case, paper: Paper) -> Bool {
  any other in case.papers { other.id == paper.id and other.filings == paper.filings }
}

spec fn has_delivery(case: Case, id: PaperId, delivery: DeliveryId) -> Bool {
  any paper in case.papers {
    paper.id == id and paper.deliveries.any(it => it.id == delivery)
  }
}
