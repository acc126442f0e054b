// The forms in which earlier releases saved a case, the newest first. An old case is upgraded a
// version at a time as it's read, and is saved again in today's form.
import json { Json }
import ./calendar { Calendar }
import ./case_file { Caption }
import ./extension { Extensions }
import ./old_case_rules
import ./paper { Attachment, Delivery, Paper }
import ./retrieval
import ./roster { Party, Period, Roster }
import ./sealing

// A case that was saved before a retrieval kept what it was of, and from whom.
pub data CaseV4 {
  caption: Caption,
  people: Roster,
  court: Calendar,
  papers: List<Paper>,
  extensions: Extensions = Map(),
}

pub CaseV4 is Json {
  version = 4
  fn upgrade(take old: CaseV3) -> CaseV4 {
    CaseV4 { caption: old.caption, people: old.people, court: old.court, papers: old.papers }
  }
}

// A retrieval was only a day then, so it's taken to be of whatever leaks as the case is opened.
pub fn paper_from_version_4(people: Roster, paper: Paper) -> Paper {
  claim old_case_rules.is_from_version_4(people, paper, result)

  deliveries = paper.deliveries.map(sent => {
    if sent.retrieved_on is none { return sent }
    leaked = sealing.misdirected_by(people, paper, sent).map(attachment => attachment.id)
    Delivery { ..sent, retrieved: leaked, retrieved_from: retrieval.source(people, sent) }
  })

  Paper { ..paper, deliveries }
}

// A case that was saved before extensions. A release from then would drop them unseen, so it has to
// refuse a newer case.
data CaseV3 { caption: Caption, people: Roster, court: Calendar, papers: List<Paper> }

pub CaseV3 is Json {
  version = 3
  fn upgrade(take old: CaseV2) -> CaseV3 {
    CaseV3 { caption: old.caption, people: old.people, court: old.court, papers: old.papers }
  }
}

// A case that was saved before a copy could come back or a certificate be filed. It needs no
// converting, but a release from then has to refuse a newer case, or it would drop those unseen.
data CaseV2 { caption: Caption, people: Roster, court: Calendar, papers: List<Paper> }

pub CaseV2 is Json {
  version = 2
  fn upgrade(take old: CaseV1) -> CaseV2 {
    papers = old.papers.map(paper => paper_from_version_1(old.people, paper))
    CaseV2 { caption: old.caption, people: old.people, court: old.court, papers }
  }
}

// A case that was saved before post could stray or a clearance lapse, when less counted as leaked.
data CaseV1 { caption: Caption, people: Roster, court: Calendar, papers: List<Paper> }
pub CaseV1 is Json

// Drops the retrievals that don't account for all that now leaks.
fn paper_from_version_1(people: Roster, paper: Paper) -> Paper {
  claim old_case_rules.is_from_version_1(people, paper, result)

  deliveries = paper.deliveries.map(sent => {
    leaked = sealing.misdirected_by(people, paper, sent)
    was_all_known = leaked.all(attachment => leaked_in_version_1(people, paper, sent, attachment))
    if was_all_known { sent } else { Delivery { ..sent, retrieved_on: none } }
  })

  Paper { ..paper, deliveries }
}

// For an attachment that's enclosed. Only an email could stray then, and no clearance lapsed.
fn leaked_in_version_1(
  people: Roster,
  paper: Paper,
  sent: Delivery,
  attachment: Attachment,
) -> Bool {
  claim result == old_case_rules.leaked_in_version_1(people, paper, sent, attachment)

  parties = people.parties.map(it => Party { ..it, in_case: Period { from: it.in_case.from } })
  (sent.method == :email and sealing.is_misaddressed(people, sent))
    or not sealing.may_receive(Roster { ..people, parties }, paper, attachment, sent.to, sent.day)
}
