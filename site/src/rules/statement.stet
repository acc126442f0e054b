// Takes from a certificate the facts that its filing has to go on agreeing with.
import ./calendar { Calendar }
import ./certificate { Certificate, Entry }
import ./filing { Disclosure, Incident, Leak, Line, Statement }
import ./filing_rules
import ./paper { Attachment, Delivery, Paper }
import ./retrieval
import ./roster { Roster }
import ./rulebook
import ./sealing

part proofs/statement

pub fn statement_of(people: Roster, paper: Paper, signed: Certificate) -> Statement {
  claim has_lines_of(paper, signed, result.lines)
  claim every court: Calendar {
    if is_certificate_of(people, court, paper, signed) {
      filing_rules.is_true(people, court, paper, result)
    }
  }

  Statement {
    title: paper.title,
    dated: paper.dated,
    filers: paper.filers,
    lines: signed.entries.map(entry => line_for(paper, entry)),
    disclosures: disclosures_in(people, paper, signed),
  }
}

fn disclosures_in(people: Roster, paper: Paper, signed: Certificate) -> List<Disclosure> {
  claim if discloses_all(people, paper, signed) {
    filing_rules.are_true_disclosures(people, paper, result)
  }

  leaks = signed.disclosures.map(sent => leak(people, paper, sent))
  others = signed.undelivered.map(undelivered)
  prove every incident: Incident {
    if discloses_all(people, paper, signed) {
      leaks.count(it => it.incident == incident) + others.count(it => it.incident == incident)
        == paper.deliveries.count(sent => filing_rules.befell(people, paper, sent, incident))
    }
  } by {
    if discloses_all(people, paper, signed) {
      each_is_told_once(people, paper, signed, leaks, others, incident)
    }
  }

  leaks + others
}

fn line_for(paper: Paper, entry: Entry) -> Line {
  claim is_line_of(paper, entry, result)

  Line {
    party: entry.party.id,
    sending: entry.service.delivery.sending(),
    sealed: labels(paper.sealed_for(entry.party)),
    reply: entry.service.reply,
  }
}

fn leak(people: Roster, paper: Paper, sent: Delivery) -> Disclosure {
  claim every incident: Incident {
    if rulebook.is_leak(people, paper, sent) {
      (result.incident == incident)
        == (incident is :leak(_) and filing_rules.befell(people, paper, sent, incident))
    }
  }

  Disclosure {
    delivery: sent.id,
    incident: :leak(Leak {
      sent_on: sent.day,
      sealed: labels(sealing.leaked_by(people, paper, sent)),
      reader: retrieval.reader(people, paper, sent),
      retrieved_on: sent.retrieved_on
        else panic("a certificate has only leaks that were retrieved"),
    }),
  }
}

fn undelivered(sent: Delivery) -> Disclosure {
  back = sent.undelivered_on else panic("a certificate lists only copies that came back")
  Disclosure { delivery: sent.id, incident: :undelivered(sent.sending(), back) }
}

fn labels(attachments: [Attachment]) -> List<Text> { attachments.map(it => it.label).sorted() }

// The rest of this file is for the claims above.

// What `certify` claims of its result.
pub spec fn is_certificate_of(
  people: Roster,
  court: Calendar,
  paper: Paper,
  signed: Certificate,
) -> Bool {
  signed.entries.map(entry => entry.party)
      == people.parties.filter(party => rulebook.is_entitled(paper, party))
    and discloses_all(people, paper, signed)
    and every entry in signed.entries {
      rulebook.is_service(people, court, paper, entry.party, entry.service)
        and filing_rules.prefers_cited(people, paper, entry.party, entry.service.delivery)
    }
}

spec fn discloses_all(people: Roster, paper: Paper, signed: Certificate) -> Bool {
  signed.disclosures == paper.deliveries.filter(sent => rulebook.is_leak(people, paper, sent))
    and signed.undelivered == paper.deliveries.filter(sent => sent.undelivered_on is not none)
}

pub spec fn has_lines_of(paper: Paper, signed: Certificate, lines: [Line]) -> Bool {
  lines.size == signed.entries.size
    and every at, entry in signed.entries { is_line_of(paper, entry, lines[at]) }
}

spec fn is_line_of(paper: Paper, entry: Entry, line: Line) -> Bool {
  owed = paper.sealed.filter(attachment => attachment.cleared.has(entry.party.id))
  line.party == entry.party.id
    and filing_rules.was_sent_as(entry.service.delivery, line.sending)
    and line.sealed == owed.map(attachment => attachment.label).sorted()
    and line.reply == entry.service.reply
}
