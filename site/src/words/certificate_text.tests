import ../rules/certificate
import ../rules/fixtures {
  di, exhibit, lee, march, motion, sealed_motion, sent, small_case, small_roster,
}
import ../rules/holidays
import ../rules/paper { Kind, Method }
import ../rules/plan
import ./findings

type Day = Int where 6 <= it <= 17
type Place = Int where 0 <= it < 6
data Sending { to: Place, method: Method, day: Day, is_sealed: Bool, is_astray: Bool }

fn delivery_for(sending: Sending) -> Delivery {
  people = small_roster()
  everyone =
    people.parties.map(it => Person.party(it.id)) + people.lawyers.map(it => Person.lawyer(it.id))
  usual = sent(everyone[sending.to], sending.method, sending.day)
  Delivery {
    ..usual,
    address: if sending.is_astray { "1 Main St" } else { usual.address },
    enclosed: if sending.is_sealed { [exhibit] } else { [] },
  }
}

test "after any mistakes, doing as the page says leads to a certificate" (
  mistakes: List<Sending>,
  day: Day,
) {
  (people, court, today) = (small_roster(), holidays.court_calendar(2027, 2027), march(20))
  var paper = sealed_motion(mistakes.map(delivery_for))
  for obstacle in certificate.obstacles(people, paper, today) {
    expect not findings.finding(people, paper, obstacle).detail.is_empty()
  }

  for edit delivery in paper.deliveries { delivery.retrieved_on = today }
  errands = plan.errands(people, paper, march(max(day, 8)))
  expect errands.sum(errand => errand.parties.size) <= 3
  paper.deliveries.append(errands.map(errand => errand.choices[0]))

  signed = certificate.certify(people, court, paper, today) else panic("the advice fell short")
  words = to_file(small_case([paper]), paper, signed).words
  expect words.items.map(it => it.party) == ["Bo, Defendant", "Cy, Defendant", "Di, Defendant"]
}

// The calendar here ends with March.
fn reply_sentence(kind: Kind) -> Text? {
  paper = Paper { ..motion([sent(:lawyer(lee), :hand, 8), sent(:party(di), :hand, 8)]), kind }
  var case = small_case([paper])
  case.court.last = march(31)
  signed = try certificate.certify(case.people, case.court, paper, march(8))
  to_file(case, paper, signed).words.items[0].reply
}

test "a reply that the calendar doesn't reach isn't mistaken for one that isn't needed" {
  expect reply_sentence(:pleading) == "Reply due Monday, March 29, 2027."
  expect reply_sentence(:discovery) == "The reply date is outside the calendar supplied."
  expect reply_sentence(:notice) == "No reply is required."
}
