import ./fixtures {
  ann, bo, cy, di, lee, march, moss, motion, sealed_motion, sent, sent_sealed, small_roster,
}
import ./holidays { court_calendar }

fn certified(paper: Paper, today: Int) -> Certificate? {
  certify(small_roster(), court_calendar(2027, 2027), paper, march(today))
}

fn to_everyone() -> List<Delivery> {
  [sent_sealed(:lawyer(lee), :mail, 8), sent(:party(di), :hand, 9)]
}

test "a certificate has each entitled party once, with its own deadline" {
  signed = certified(sealed_motion(to_everyone()), 9) else panic("everyone was served")
  expect signed.entries.map(entry => (entry.party.id, entry.service.reply))
    == [(bo, :due(march(25))), (cy, :due(march(25))), (di, :due(march(23)))]
  expect signed.disclosures.is_empty()
}

test "a copy to a former lawyer leaves the party unserved" {
  paper = motion([sent(:lawyer(lee), :mail, 11), sent(:party(di), :hand, 9)])
  expect obstacles(small_roster(), paper, march(20)) == [:unserved(small_roster().parties[2])]
  expect certified(paper, 20) is none
}

test "a delivery can't be certified before its day" {
  expect certified(sealed_motion(to_everyone()), 8) is none
}

test "an address of nothing but spaces stops the certificate, even on a copy that it wouldn't cite" {
  spare = Delivery { ..sent(:party(di), :hand, 10), address: each("", " ", "\u{a0}\t") }
  paper = sealed_motion(to_everyone() + [spare])
  expect obstacles(small_roster(), paper, march(20)) == [:no_address(spare)]
}

test "a paper with nobody to serve has no certificate" {
  paper = Paper { ..motion(), filers: [ann, bo, cy, di] }
  expect obstacles(small_roster(), paper, march(20)) == [:nobody_to_serve]
}

test "a leak stops the certificate until it's retrieved, and is then disclosed" {
  leak = sent_sealed(:lawyer(moss), :hand, 10)
  expect certified(sealed_motion(to_everyone() + [leak]), 20) is none

  for day, is_enough in Map.of([9, 10, 20, 21], day => (day, 10 <= day <= 20)) {
    retrieved = fixtures.retrieved(leak, day)
    disclosed = certified(sealed_motion(to_everyone() + [retrieved]), 20)?.disclosures
    expect (disclosed == some([retrieved])) == is_enough
  }
}
