// Which changes a case accepts, and what each one edits, written a second time for the prover. As
// in rulebook.stet, none of this runs, and it calls none of the code's helpers.
import time
import ./calendar { Calendar, Weekday }
import ./case_file { Case, Change }
import ./extension { ReplyId }
import ./filing { Filing }
import ./paper { Delivery, Paper, PaperId }
import ./retrieval_rules
import ./roster { LawyerId, PartyId, Person, Roster }
import ./soundness

// Which changes a sound case accepts.
pub spec fn is_valid(case: Case, change: Change) -> Bool {
  match change {
    :replace(other) => soundness.is_sound(other)
    :put_party(party) =>
      not party.contact.name.is_blank() and soundness.knows_lawyers_of(case.people, party)
    :put_lawyer(lawyer) => not lawyer.contact.name.is_blank()
    :remove_party(id) => not names_party(case, id)
    :remove_lawyer(id) => not names_lawyer(case, id)
    :put_paper(paper) =>
      soundness.has_sound_particulars(case.people, paper) and keeps_sent_attachments(case, paper)
    :put_delivery(id, sent, _) => any paper in case.papers {
      paper.id == id and soundness.is_sound_delivery(case.people, paper.sealed, sent)
    }
    :remove_paper(id) => not is_filed(case, id)
    :remove_delivery(id, _)
      | :add_filing(id, _)
      | :remove_last_filing(id) => any paper in case.papers { paper.id == id }
    :put_extension(reply, _) => soundness.has_paper_and_party(case, reply)
    :set_weekday(weekday, is_closed) => not is_closed or any other: Weekday {
      other != weekday and not case.court.closed_weekdays.has(other)
    }
    :set_caption(_) | :remove_extension(_) => true
    :close_day(_) | :reopen_day(_) | :extend_calendar(_) => true
  }
}

spec fn is_filed(case: Case, id: PaperId) -> Bool {
  any paper in case.papers { paper.id == id and paper.filings.size > 0 }
}

spec fn names_party(case: Case, id: PartyId) -> Bool {
  was_sent_to(case, :party(id)) or any paper in case.papers {
    paper.filers.has(id) or any attachment in paper.sealed { attachment.cleared.has(id) }
  }
}

spec fn names_lawyer(case: Case, id: LawyerId) -> Bool {
  was_sent_to(case, :lawyer(id)) or any party in case.people.parties {
    any engagement in party.engagements { engagement.lawyer == id }
  }
}

spec fn was_sent_to(case: Case, person: Person) -> Bool {
  any paper in case.papers {
    any delivery in paper.deliveries { delivery.to == person }
  }
}

spec fn keeps_sent_attachments(case: Case, paper: Paper) -> Bool {
  every recorded in case.papers {
    recorded.id != paper.id or every delivery in recorded.deliveries {
      soundness.has_enclosures_of(paper.sealed, delivery)
    }
  }
}

// A change makes its own edit, and nothing else. Each arm says which part of the case may differ,
// and then how.
pub spec fn is_edit(before: Case, change: Change, after: Case) -> Bool {
  (was, now) = (before.people, after.people)
  only_parties = identical(after, Case { ..before, people: Roster { ..was, parties: now.parties } })
  only_lawyers = identical(after, Case { ..before, people: Roster { ..was, lawyers: now.lawyers } })
  only_papers = identical(after, Case { ..before, papers: after.papers })
  only_extensions = identical(after, Case { ..before, extensions: after.extensions })
  only_court = identical(after, Case { ..before, court: after.court })
  only_closures = only_court
    and identical(after.court, Calendar { ..before.court, closures: after.court.closures })
  only_weekdays = only_court and identical(after.court, Calendar {
    ..before.court,
    closed_weekdays: after.court.closed_weekdays,
  })

  match change {
    :replace(other) => identical(after, other)
    :set_caption(caption) => identical(after, Case { ..before, caption })
    :put_party(party) =>
      only_parties and is_put(was.parties, now.parties, party, it => it.id == party.id)
    :remove_party(id) => identical(now.parties, was.parties.filter(it => it.id != id))
      and identical(after, Case {
        ..before,
        people: Roster { ..was, parties: now.parties },
        extensions: after.extensions,
      })
      and differs_in_extensions(before, after, change)
    :put_lawyer(lawyer) =>
      only_lawyers and is_put(was.lawyers, now.lawyers, lawyer, it => it.id == lawyer.id)
    :remove_lawyer(id) =>
      only_lawyers and identical(now.lawyers, was.lawyers.filter(it => it.id != id))
    :put_paper(paper) => only_papers and is_paper_put(before.papers, after.papers, paper)
    :remove_paper(id) => not is_filed(before, id)
      and identical(after.papers, before.papers.filter(it => it.id != id))
      and identical(after, Case { ..before, papers: after.papers, extensions: after.extensions })
      and differs_in_extensions(before, after, change)
    :put_delivery(id, sent, reported) => only_papers
      and differs_in_deliveries(before.papers, after.papers, id, (earlier, later) => {
        any kept in later.deliveries {
          retrieval_rules.has_what_was_retrieved(was, earlier, sent, reported, kept)
            and is_put(earlier.deliveries, later.deliveries, kept, it => it.id == sent.id)
        }
      })
    :remove_delivery(id, gone) => only_papers
      and differs_in_deliveries(before.papers, after.papers, id, (earlier, later) => {
        identical(later.deliveries, earlier.deliveries.filter(it => it.id != gone))
      })
    :add_filing(id, _) | :remove_last_filing(id) =>
      only_papers and differs_in_filings(before.papers, after.papers, id, change)
    :put_extension(_, _) | :remove_extension(_) =>
      only_extensions and differs_in_extensions(before, after, change)
    :close_day(closure) => only_closures
      and is_put(before.court.closures, after.court.closures, closure, it => it.day == closure.day)
    :reopen_day(day) => only_closures
      and identical(after.court.closures, before.court.closures.filter(it => it.day != day))
    :set_weekday(weekday, is_closed) => only_weekdays and every other: Weekday {
      after.court.closed_weekdays.has(other)
        == if other == weekday { is_closed } else { before.court.closed_weekdays.has(other) }
    }
    :extend_calendar(year) => only_court and is_longer_calendar(before.court, after.court, year)
  }
}

// The item takes the place of the one that it's a new version of, or else goes at the end.
pub spec fn is_put<T: Exact>(before: [T], after: [T], item: T, is_same: fn(T) -> Bool) -> Bool {
  if not before.any(is_same) { return identical(after, before + [item]) }
  any at in 0..before.size {
    is_same(before[at]) and identical(after, before.with_item_at(at, item))
  }
}

// An edited paper keeps the deliveries and filings on record, and a new one has none.
spec fn is_paper_put(before: [Paper], after: [Paper], paper: Paper) -> Bool {
  if not before.any(it => it.id == paper.id) {
    added = after.last() else return false
    return added.deliveries.size == 0
      and added.filings.size == 0
      and identical(
        after,
        before + [Paper { ..paper, deliveries: added.deliveries, filings: added.filings }],
      )
  }

  any at in 0..before.size {
    before[at].id == paper.id and identical(after, before.with_item_at(at, Paper {
      ..paper,
      deliveries: before[at].deliveries,
      filings: before[at].filings,
    }))
  }
}

spec fn differs_in_deliveries(
  before: [Paper],
  after: [Paper],
  id: PaperId,
  is_right: fn(Paper, Paper) -> Bool,
) -> Bool {
  after.size == before.size and any at in 0..before.size {
    before[at].id == id
      and identical(after, before.with_item_at(at, Paper {
        ..before[at],
        deliveries: after[at].deliveries,
      }))
      and is_right(before[at], after[at])
  }
}

spec fn differs_in_filings(before: [Paper], after: [Paper], id: PaperId, change: Change) -> Bool {
  after.size == before.size and any at in 0..before.size {
    before[at].id == id
      and identical(after, before.with_item_at(at, Paper {
        ..before[at],
        filings: after[at].filings,
      }))
      and identical(after[at].filings, filings_after(change, before[at]))
  }
}

spec fn filings_after(change: Change, paper: Paper) -> [Filing] {
  match change {
    :add_filing(id, filing) if id == paper.id => paper.filings + [filing]
    :remove_last_filing(id) if id == paper.id => paper.filings[..max(0, paper.filings.size - 1)]
    else => paper.filings
  }
}

// A paper that has filings is still there, with each as it was, unless the change unmarks the last.
pub spec fn keeps_filings(change: Change, paper: Paper, after: Case) -> Bool {
  paper.filings.size == 0 or any kept in after.papers {
    kept.id == paper.id and identical(kept.filings, filings_after(change, paper))
  }
}

spec fn differs_in_extensions(before: Case, after: Case, change: Change) -> Bool {
  every reply: ReplyId {
    if not is_aimed_at_extension(change, reply) {
      after.extensions.get(reply) == before.extensions.get(reply)
    } else if change is :put_extension(_, day) {
      after.extensions.get(reply) == day
    } else {
      not after.extensions.has(reply)
    }
  }
}

// The change sets or removes this reply's extension, deletes its paper or its party, or replaces
// the whole case.
pub spec fn is_aimed_at_extension(change: Change, reply: ReplyId) -> Bool {
  match change {
    :replace(_) => true
    :put_extension(other, _) | :remove_extension(other) => other == reply
    :remove_paper(id) => id == reply.paper
    :remove_party(id) => id == reply.party
    else => false
  }
}

// The calendar reaches into that year, and each day that it already had stays open or closed.
pub spec fn is_longer_calendar(before: Calendar, after: Calendar, year: time.Year) -> Bool {
  after.first <= before.first
    and before.last <= after.last
    and after.first.year <= year <= after.last.year
    and after.closed_weekdays == before.closed_weekdays
    and (every closure in before.closures { after.closures.has(closure) })
    and every closure in after.closures {
      before.closures.has(closure) or closure.day < before.first or before.last < closure.day
    }
}

// The change corrects or deletes this delivery, deletes its paper, or replaces the whole case.
pub spec fn is_aimed_at(change: Change, paper: Paper, delivery: Delivery) -> Bool {
  match change {
    :replace(_) => true
    :remove_paper(id) => id == paper.id
    :put_delivery(id, sent, _) => id == paper.id and sent.id == delivery.id
    :remove_delivery(id, gone) => id == paper.id and gone == delivery.id
    else => false
  }
}

// The delivery is on record just as it was.
pub spec fn still_has(case: Case, id: PaperId, delivery: Delivery) -> Bool {
  any paper in case.papers { paper.id == id and paper.deliveries.has(delivery) }
}
