// A small case for the rules' tests. Its days are all in March 2027, whose 1st is a Monday.
import time { Date }
import ../words/certificate_text
import ./case_file { Caption, Case }
import ./certificate
import ./holidays
import ./paper { Attachment, AttachmentId, Delivery, DeliveryId, Method, Paper, PaperId }
import ./retrieval { Source }
import ./roster {
  Consent, Contact, Engagement, Lawyer, LawyerId, Party, PartyId, Period, Person, Roster,
}

pub const ann = PartyId(1)
pub const bo = PartyId(2)
pub const cy = PartyId(3)
pub const di = PartyId(4)
pub const lee = LawyerId(1)
pub const moss = LawyerId(2)
pub const paper_id = PaperId(1)
pub const exhibit = AttachmentId(1)

pub fn march(day: Int) -> Date { Date.of(2027, 3, day) else panic("March has no day {day}") }

pub fn period(from: Int, through: Int? = none) -> Period {
  Period { from: march(from), through: through.map(day => march(day)) }
}

// Lee acts for Bo throughout, and for Cy through the 10th. Moss acts for Cy from the 12th. Ann and
// Di have no lawyer, and Di is in the case from the 3rd through the 20th.
pub fn small_roster() -> Roster {
  consents = [Consent { email: "lee@example.com", period: period(5, through: 15) }]
  Roster {
    parties: [
      party(ann, "Ann", []),
      party(bo, "Bo", [Engagement { lawyer: lee, period: period(1) }]),
      party(cy, "Cy", [
        Engagement { lawyer: lee, period: period(1, through: 10) },
        Engagement { lawyer: moss, period: period(12) },
      ]),
      Party { ..party(di, "Di", []), in_case: period(3, through: 20) },
    ],
    lawyers: [
      Lawyer { id: lee, contact: Contact { name: "Lee", address: "1 Lee St", consents } },
      Lawyer { id: moss, contact: Contact { name: "Moss", address: "1 Moss St" } },
    ],
  }
}

fn party(id: PartyId, name: Str, take engagements: List<Engagement>) -> Party {
  contact = Contact { name, address: "1 {name} St" }
  Party { id, contact, role: :defendant, in_case: period(1), engagements }
}

// Ann's motion of the 8th.
pub fn motion(deliveries: [Delivery] = []) -> Paper {
  Paper { id: paper_id, title: "Motion", kind: :motion, dated: march(8), filers: [ann], deliveries }
}

// The same, with an exhibit that only Cy is cleared for.
pub fn sealed_motion(deliveries: [Delivery] = []) -> Paper {
  Paper {
    ..motion(deliveries),
    sealed: [Attachment { id: exhibit, label: "Exhibit A", cleared: [cy] }],
  }
}

pub fn sent(to: Person, method: Method, day: Int) -> Delivery {
  address = if method == :email {
    "lee@example.com"
  } else {
    small_roster().contact(to)?.address else panic("the small case has no such person")
  }

  Delivery { id: DeliveryId(day), to, method, day: march(day), address }
}

pub fn sent_sealed(to: Person, method: Method, day: Int) -> Delivery {
  Delivery { ..sent(to, method, day), enclosed: [exhibit] }
}

// The same copy, with its exhibit returned or destroyed on this day.
pub fn retrieved(leak: Delivery, day: Int, from: Source = :recipient) -> Delivery {
  Delivery { ..leak, retrieved_on: march(day), retrieved: [exhibit], retrieved_from: from }
}

pub fn small_case(papers: [Paper]) -> Case {
  Case {
    caption: Caption { title: "Ann v. Bo", number: "1", court_name: "Court", signer: "Sam" },
    people: small_roster(),
    court: holidays.court_calendar(2027, 2027),
    papers,
  }
}

// The case, with a certificate of its first paper signed on this day and filed.
pub fn filed(case: Case, day: Int) -> Case {
  paper = case.papers[0]
  signed = certificate.certify(case.people, case.court, paper, march(day))
    else panic("the paper has problems")
  case.changed(:add_filing(paper.id, certificate_text.to_file(case, paper, signed))) catch _ {
    panic("the case isn't sound")
  }
}

// Lee was mailed the sealed motion for Bo and Cy on the 8th, and Di was handed hers on the 9th.
pub fn served_case() -> Case {
  small_case([sealed_motion([sent_sealed(:lawyer(lee), :mail, 8), sent(:party(di), :hand, 9)])])
}

// Whether the case's first paper has a leak that stops its certificate on the 20th.
pub fn has_open_leak(case: Case) -> Bool {
  certificate.obstacles(case.people, case.papers[0], march(20)).any(it => it is :leak(_))
}
