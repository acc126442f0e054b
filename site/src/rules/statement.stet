// Takes from a certificate the facts that its filing has to go on agreeing with.
import ./certificate { Certificate, Entry }
import ./filing { Disclosure, Leak, Line, Reader, Statement }
import ./paper { Attachment, Delivery, Paper }
import ./roster { Roster }
import ./sealing

pub fn statement_of(people: Roster, paper: Paper, signed: Certificate) -> Statement {
  Statement {
    title: paper.title,
    dated: paper.dated,
    filers: paper.filers,
    lines: signed.entries.map(entry => line_for(paper, entry)),
    disclosures: signed.disclosures.map(sent => leak(people, paper, sent))
      + signed.undelivered.map(undelivered),
  }
}

fn line_for(paper: Paper, entry: Entry) -> Line {
  Line {
    party: entry.party.id,
    sending: entry.service.delivery.sending(),
    sealed: labels(paper.sealed_for(entry.party)),
    reply: entry.service.reply,
  }
}

fn leak(people: Roster, paper: Paper, sent: Delivery) -> Disclosure {
  reader: Reader = if sealing.is_misaddressed(people, sent) {
    :stranger(sent.address)
  } else {
    :recipient(sent.to)
  }

  Disclosure {
    delivery: sent.id,
    incident: :leak(Leak {
      sent_on: sent.day,
      sealed: labels(sealing.leaked_by(people, paper, sent)),
      reader,
      retrieved_on: sent.retrieved_on
        else panic("a certificate has only leaks that were retrieved"),
    }),
  }
}

fn undelivered(sent: Delivery) -> Disclosure {
  back = sent.undelivered_on else panic("a certificate lists only copies that came back")
  Disclosure { delivery: sent.id, incident: :undelivered(sent.sending(), back) }
}

fn labels(attachments: [Attachment]) -> List<Text> { attachments.map(it => it.label).sorted() }
