import ../rules/certificate
import ../rules/fixtures {
  di, exhibit, filed, lee, march, motion, sealed_motion, sent, served_case, small_case,
  small_roster,
}
import ../rules/holidays
import ../rules/paper { DeliveryId, Kind, Method }
import ../rules/plan
import ../rules/retrieval
import ../rules/status
import ./findings

type Day = Int where 6 <= it <= 17
type Place = Int where 0 <= it < 6
data Sending { to: Place, method: Method, day: Day, is_sealed: Bool, is_astray: Bool }

fn delivery_for(sending: Sending) -> Delivery {
  people = small_roster()
  everyone =
    people.parties.map(it => Person.party(it.id)) + people.lawyers.map(it => Person.lawyer(it.id))
  usual = sent(everyone[sending.to], sending.method, sending.day)
  Delivery {
    ..usual,
    address: if sending.is_astray { "1 Main St" } else { usual.address },
    enclosed: if sending.is_sealed { [exhibit] } else { [] },
  }
}

test "after any mistakes, doing as the page says leads to a certificate" (
  mistakes: List<Sending>,
  day: Day,
) {
  (people, court, today) = (small_roster(), holidays.court_calendar(2027, 2027), march(20))
  var paper = sealed_motion(mistakes.map(delivery_for))
  for obstacle in certificate.obstacles(people, paper, today) {
    expect not findings.finding(people, paper, obstacle).detail.is_empty()
  }

  paper.deliveries = paper.deliveries.map(it => {
    leaked = sealing.leaked_by(people, paper, it).map(attachment => attachment.id)
    retrieval.with_what_was_retrieved(people, paper, Delivery { ..it, retrieved_on: today }, leaked)
  })

  errands = plan.errands(people, paper, march(max(day, 8)))
  expect errands.sum(errand => errand.parties.size) <= 3
  paper.deliveries.append(errands.map(errand => errand.choices[0]))

  signed = certificate.certify(people, court, paper, today) else panic("the advice fell short")
  words = to_file(small_case([paper]), paper, signed).words
  expect words.items.map(it => it.party) == ["Bo, Defendant", "Cy, Defendant", "Di, Defendant"]
}

// What a reader of the certificate is told, leaving aside its heading, amendment and date.
fn gist(words: Wording) -> (Text, List<Item>, List<Text>) {
  (words.opening, words.items, words.disclosures.sorted())
}

// Each step records a copy, which has been retrieved and may have come back, and may then file.
test "a paper is Filed just while its certificate would read the same, and filings never change" (
  steps: List<(Sending, Bool, Bool)>,
) {
  var case = filed(served_case(), 20)
  for at, (sending, comes_back, files) in steps {
    earlier = copy case.papers[0].filings
    copy_sent = Delivery {
      ..delivery_for(sending),
      id: DeliveryId(100 + at % 3),
      retrieved_on: march(18),
      undelivered_on: if comes_back and sending.method != :hand { march(19) } else { none },
    }

    case = case.changed(:put_delivery(case.papers[0].id, copy_sent, [exhibit]))
    paper = copy case.papers[0]
    expect paper.filings == earlier

    signed = certificate.certify(case.people, case.court, paper, march(20))
      else panic("the first two copies still serve everyone")
    is_same = gist(to_file(case, paper, signed).words) == gist(earlier[earlier.size - 1].words)
    expect (status.status_of(case.people, case.court, paper, march(20)) == :filed) == is_same
    if files and not is_same { case = filed(case, 20) }
  }
}

// The calendar here ends with March.
fn reply_sentence(kind: Kind) -> Text? {
  paper = Paper { ..motion([sent(:lawyer(lee), :hand, 8), sent(:party(di), :hand, 8)]), kind }
  var case = small_case([paper])
  case.court.last = march(31)
  signed = try certificate.certify(case.people, case.court, paper, march(8))
  to_file(case, paper, signed).words.items[0].reply
}

test "a reply that the calendar doesn't reach isn't mistaken for one that isn't needed" {
  expect reply_sentence(:pleading) == "Reply due Monday, March 29, 2027."
  expect reply_sentence(:discovery) == "The reply date is outside the calendar supplied."
  expect reply_sentence(:notice) == "No reply is required."
}
