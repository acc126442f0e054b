import ./dates
import ./fixtures {
  ann, bo, cy, di, lee, march, moss, motion, sealed_motion, sent, sent_sealed, small_roster,
}
import ./holidays { court_calendar }

fn covered_by(delivery: Delivery) -> List<Text> {
  covered_parties(small_roster(), motion(), delivery).map(party => party.contact.name)
}

fn reply_of_cy(paper: Paper) -> Reply? {
  people = small_roster()
  service_on(people, court_calendar(2027, 2027), paper, people.parties[2])?.reply
}

test "a shared lawyer covers the clients of the day of delivery, and not of the paper's date" {
  expect covered_by(sent(:lawyer(lee), :mail, 10)) == ["Bo", "Cy"]
  expect covered_by(sent(:lawyer(lee), :mail, 11)) == ["Bo"]
  expect covered_by(sent(:lawyer(moss), :mail, 11)) == []
  expect covered_by(sent(:lawyer(moss), :mail, 12)) == ["Cy"]
}

test "a copy to a party counts only if it's entitled and has no lawyer" {
  expect covered_by(sent(:party(di), :hand, 8)) == ["Di"]
  expect covered_by(sent(:party(bo), :hand, 8)) == []
  expect covered_by(sent(:party(ann), :hand, 8)) == []
}

test "a party that leaves after the paper's date is still owed it" {
  expect covered_by(sent(:party(di), :hand, 25)) == ["Di"]
  expect not Paper { ..motion(), dated: march(21) }.must_reach(small_roster().parties[3])
  expect not Paper { ..motion(), dated: march(2) }.must_reach(small_roster().parties[3])
}

test "each fault is named" {
  (people, paper) = (small_roster(), sealed_motion())
  expect fault(people, paper, sent(:lawyer(lee), :hand, 7)) == :before_paper
  expect fault(people, paper, sent(:lawyer(lee), :email, 15)) is none
  expect fault(people, paper, sent(:lawyer(lee), :email, 16)) == :no_consent
  expect fault(people, paper, sent_sealed(:lawyer(lee), :email, 9)) == :sealed_by_email
}

test "a cleared party isn't served until a copy has the sealed attachment" {
  bare = sent(:lawyer(lee), :hand, 8)
  expect reply_of_cy(sealed_motion([bare])) is none
  expect reply_of_cy(sealed_motion([bare, sent_sealed(:lawyer(lee), :hand, 9)])) == :due(march(23))
}

test "an email overtakes a letter that was mailed the day before" {
  letter = sent(:lawyer(lee), :mail, 8)
  expect reply_of_cy(motion([letter])) == :due(march(25))
  expect reply_of_cy(motion([letter, sent(:lawyer(lee), :email, 9)])) == :due(march(23))
}

test "each kind of paper has its own time to reply" {
  paper = motion([sent(:lawyer(lee), :courier, 8)])
  expect reply_of_cy(Paper { ..paper, kind: :pleading }) == :due(march(30))
  expect reply_of_cy(Paper { ..paper, kind: :opposition }) == :due(march(16))
  expect reply_of_cy(Paper { ..paper, kind: :discovery }) == :due(dates.date("2027-04-08"))
  expect reply_of_cy(Paper { ..paper, kind: :notice }) == :not_needed
}

test "an email counts only at the address in the consent, in capitals or not" {
  email = sent(:lawyer(lee), :email, 9)
  expect fault(small_roster(), motion(), Delivery { ..email, address: "Lee@Example.com" }) is none
  expect fault(small_roster(), motion(), Delivery { ..email, address: "lea@example.com" })
    == :wrong_email
}

test "a copy that came back serves nobody, so time runs from the next to be complete" {
  email = Delivery { ..sent(:lawyer(lee), :email, 8), undelivered_on: march(12) }
  expect covered_by(email) == [] and reply_of_cy(motion([email])) is none
  others = [sent(:lawyer(lee), :mail, 8), sent(:lawyer(lee), :courier, 9)]
  expect reply_of_cy(motion([email] + others)) == :due(march(24))
}
