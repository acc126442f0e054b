// The words of a certificate. The page, the printout and the copied text all come from these.
import time { Date }
import ../rules/case_file { Case }
import ../rules/certificate { Certificate, Entry }
import ../rules/dates
import ../rules/differences
import ../rules/extension { Extensions }
import ../rules/filing { Amendment, Filing, Item, Statement, Wording }
import ../rules/filing_rules
import ../rules/paper { Delivery, Paper }
import ../rules/roster { Person, Roster }
import ../rules/sealing
import ../rules/statement
import ./amendments
import ./names

// The certificate as it's shown, and as it's kept if it's marked as filed.
pub fn to_file(case: Case, paper: Paper, signed: Certificate) -> Filing {
  claim result.signed_on == signed.signed_on
  claim if statement.is_certificate_of(case.people, case.court, paper, signed) {
    filing_rules.is_true(case.people, case.court, paper, result.statement)
  }

  stated = statement.statement_of(case.people, paper, signed)
  Filing {
    signed_on: signed.signed_on,
    words: wording(case, paper, signed, stated, signed.signed_on),
    statement: stated,
    names: names.everyone(case.people),
  }
}

// The words of a certificate that has no day to be signed on yet.
pub fn undated_wording(case: Case, paper: Paper, fresh: Certificate) -> Wording {
  wording(case, paper, fresh, statement.statement_of(case.people, paper, fresh), none)
}

// Whatever extensions a case has, a certificate has the same words and facts.
pub proof fn ignores_extensions(
  case: Case,
  extensions: Extensions,
  paper: Paper,
  signed: Certificate,
) {
  claim if to_file(case, paper, signed) returns one
      and to_file(Case { ..case, extensions }, paper, signed) returns other {
    one == other
  }
}

fn wording(
  case: Case,
  paper: Paper,
  signed: Certificate,
  stated: Statement,
  signed_on: Date?,
) -> Wording {
  filers = names.party_ids(case.people, paper.filers)
  Wording {
    court_name: case.caption.court_name,
    case_title: case.caption.title,
    case_number: "No. {case.caption.number}",
    heading: amendments.heading(paper.filings.size),
    amendment: amendment(case.people, paper, stated),
    opening: "I certify that the {paper.title} of {filers}, dated {dates.long(paper.dated)}, was served on every party entitled to a copy, as follows:",
    items: signed.entries.map(entry => item(case.people, paper, entry)),
    disclosures: signed.disclosures.map(delivery => disclosure(case.people, paper, delivery))
      + signed.undelivered.map(delivery => undelivered(case.people, delivery)),
    declaration: "I declare that the foregoing is true and correct.",
    dated: if signed_on is some(day) { "Dated: {dates.long(day)}" } else { "Dated:" },
    signer: case.caption.signer,
  }
}

fn amendment(people: Roster, paper: Paper, stated: Statement) -> Amendment? {
  replaced = try paper.filings.last()
  found = differences.between(replaced.statement, stated)
  Amendment {
    replaces: "This replaces the {replaced.words.heading} dated {dates.long(replaced.signed_on)}, and differs from it as follows:",
    differences: amendments.comparisons(people, replaced, found).map(it => it.sentence()),
  }
}

fn item(people: Roster, paper: Paper, entry: Entry) -> Item {
  sent = entry.service.delivery
  var service = "Served {route(people, sent.to)}, {sent.method.phrase} on {dates.long(sent.day)}, at {sent.address}."
  owed = paper.sealed_for(entry.party)
  barred = paper.sealed.filter(attachment => not owed.has(attachment))
  if not owed.is_empty() {
    service.add(" The copy included sealed {names.attachments(owed)}.")
  }

  if not barred.is_empty() {
    service.add(" This party is not cleared for sealed {names.attachments(barred)}.")
  }

  reply = match entry.service.reply {
    :due(day) => "Reply due {dates.weekday_name(day)}, {dates.long(day)}."
    :not_needed => "No reply is required."
    :off_calendar => "The reply date is outside the calendar supplied."
  }

  Item { party: "{entry.party.contact.name}, {entry.party.role.label}", service, reply }
}

fn route(people: Roster, to: Person) -> Text {
  :lawyer(id) = to else return "directly"
  firm = people.lawyer(id)?.firm else ""
  "through counsel, {names.person(people, to)}{if firm.is_empty() { "" } else { " of {firm}" }}"
}

fn disclosure(people: Roster, paper: Paper, delivery: Delivery) -> Text {
  leaked = names.attachments(sealing.leaked_by(people, paper, delivery))
  retrieved = delivery.retrieved_on else panic("a certificate has only leaks that were retrieved")
  "On {dates.long(delivery.day)}, sealed {leaked} went in error to {names.reader(people, paper, delivery)}. That material was returned or destroyed on {dates.long(retrieved)}."
}

fn undelivered(people: Roster, sent: Delivery) -> Text {
  back = sent.undelivered_on else panic("a certificate lists only copies that came back")
  "The copy sent to {names.person(people, sent.to)} {sent.method.phrase} on {dates.long(sent.day)}, at {sent.address}, came back undelivered on {dates.long(back)}."
}

pub fn plain_text(words: Wording) -> Text {
  var paragraphs: List<Text> = [
    "{words.court_name}\n{words.case_title}\n{words.case_number}",
    words.heading.upper_ascii(),
  ]

  if words.amendment is some(it) {
    paragraphs.push(it.replaces)
    paragraphs.extend(it.differences.map(difference => "- {difference}"))
  }

  paragraphs.push(words.opening)
  for at, it in words.items {
    paragraphs.push("{at + 1}. {it.party}. {it.service} {it.reply}")
  }

  paragraphs.extend(words.disclosures)
  paragraphs.extend([words.declaration, words.dated, "{"_".repeat(30)}\n{words.signer}\n"])
  paragraphs.join("\n\n")
}
