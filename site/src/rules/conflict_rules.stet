// What a form has to leave alone of another tab's work, written a second time for the prover. As in
// rulebook.stet, none of this runs, and it calls none of the code's helpers.
import ./case_file { Case }
import ./change_rules
import ./extension { ReplyId }
import ./paper { DeliveryId, Paper, PaperId }

// Whatever was added, corrected or deleted between `opened` and `now` is still so in `after`.
pub spec fn undoes_nothing(opened: Case, now: Case, after: Case) -> Bool {
  (opened.caption == now.caption or after.caption == now.caption)
    and keeps_edits(opened.people.parties, now.people.parties, after.people.parties, it => it.id)
    and keeps_edits(opened.people.lawyers, now.people.lawyers, after.people.lawyers, it => it.id)
    and keeps_edits(opened.court.closures, now.court.closures, after.court.closures, it => it.day)
    and keeps_paper_edits(opened, now, after)
    and keeps_delivery_edits(opened, now, after)
    and keeps_filing_edits(opened, now, after)
    and keeps_extension_edits(opened, now, after)
}

spec fn keeps_edits<T: Equal, K: Equal>(
  opened: [T],
  now: [T],
  after: [T],
  key_of: fn(T) -> K,
) -> Bool {
  (every record in now { opened.has(record) or after.has(record) }) and every record in after {
    now.any(it => key_of(it) == key_of(record))
      or not opened.any(it => key_of(it) == key_of(record))
  }
}

pub spec fn keeps_paper_edits(opened: Case, now: Case, after: Case) -> Bool {
  (every paper in now.papers {
    has_particulars(opened, paper) or has_particulars(after, paper)
  })
    and every paper in after.papers {
      now.papers.any(it => it.id == paper.id) or not opened.papers.any(it => it.id == paper.id)
    }
}

// The case has this paper as it is, leaving aside its deliveries and filings.
spec fn has_particulars(case: Case, paper: Paper) -> Bool {
  any other in case.papers {
    Paper { ..other, deliveries: paper.deliveries, filings: paper.filings } == paper
  }
}

pub spec fn keeps_delivery_edits(opened: Case, now: Case, after: Case) -> Bool {
  (every paper in now.papers {
    every delivery in paper.deliveries {
      opened.papers.any(it => it.id == paper.id and it.deliveries.has(delivery))
        or change_rules.still_has(after, paper.id, delivery)
    }
  })
    and every paper in after.papers {
      every delivery in paper.deliveries {
        has_delivery(now, paper.id, delivery.id) or not has_delivery(opened, paper.id, delivery.id)
      }
    }
}

// If a paper's filings have changed since `opened`, the change leaves them as they now are.
pub spec fn keeps_filing_edits(opened: Case, now: Case, after: Case) -> Bool {
  every paper in now.papers {
    has_filings_of(opened, paper) or has_filings_of(after, paper)
  }
}

pub spec fn keeps_extension_edits(opened: Case, now: Case, after: Case) -> Bool {
  every reply: ReplyId {
    opened.extensions.get(reply) == now.extensions.get(reply)
      or after.extensions.get(reply) == now.extensions.get(reply)
  }
}

spec fn has_filings_of(case: Case, paper: Paper) -> Bool {
  any other in case.papers { other.id == paper.id and other.filings == paper.filings }
}

spec fn has_delivery(case: Case, id: PaperId, delivery: DeliveryId) -> Bool {
  any paper in case.papers {
    paper.id == id and paper.deliveries.any(it => it.id == delivery)
  }
}
