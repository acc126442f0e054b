import ./fixtures {
  ann, bo, cy, di, lee, march, moss, motion, period, sealed_motion, sent, sent_sealed, small_roster,
}
import ./holidays { court_calendar }
import ./paper { Attachment, Method }

fn certified(paper: Paper, today: Int) -> Certificate? {
  certify(small_roster(), court_calendar(2027, 2027), paper, march(today))
}

fn to_everyone() -> List<Delivery> {
  [sent_sealed(:lawyer(lee), :mail, 8), sent(:party(di), :hand, 9)]
}

test "a certificate has each entitled party once, with its own deadline" {
  signed = certified(sealed_motion(to_everyone()), 9) else panic("everyone was served")
  expect signed.entries.map(entry => (entry.party.id, entry.service.reply))
    == [(bo, :due(march(25))), (cy, :due(march(25))), (di, :due(march(23)))]
  expect signed.disclosures.is_empty()
}

test "a copy to a former lawyer leaves the party unserved" {
  paper = motion([sent(:lawyer(lee), :mail, 11), sent(:party(di), :hand, 9)])
  expect obstacles(small_roster(), paper, march(20)) == [:unserved(small_roster().parties[2])]
  expect certified(paper, 20) is none
}

test "a delivery can't be certified before its day" {
  expect certified(sealed_motion(to_everyone()), 8) is none
}

test "an address of nothing but spaces stops the certificate, even on a copy that it wouldn't cite" {
  spare = Delivery { ..sent(:party(di), :hand, 10), address: each("", " ", "\u{a0}\t") }
  paper = sealed_motion(to_everyone() + [spare])
  expect obstacles(small_roster(), paper, march(20)) == [:no_address(spare)]
}

test "a paper with nobody to serve has no certificate" {
  paper = Paper { ..motion(), filers: [ann, bo, cy, di] }
  expect obstacles(small_roster(), paper, march(20)) == [:nobody_to_serve]
}

fn leaks(delivery: Delivery) -> Bool {
  not sealing.leaked_by(small_roster(), sealed_motion(), delivery).is_empty()
}

test "sealed material leaks to anyone who isn't cleared, or then acting for someone who is" {
  expect not leaks(sent_sealed(:lawyer(lee), :mail, 10))
  expect leaks(sent_sealed(:lawyer(lee), :mail, 11))
  expect leaks(sent_sealed(:lawyer(moss), :mail, 11))
  expect leaks(sent_sealed(:party(bo), :email, 2))
  expect not leaks(sent_sealed(:party(cy), :mail, 9))
  expect not leaks(sent_sealed(:party(ann), :mail, 9))
}

test "leaving ends a clearance, but not a filer's right or a lawyer's for another client" {
  (to_cy, to_lee) = (sent_sealed(:party(cy), :hand, 9), sent_sealed(:lawyer(lee), :hand, 9))
  for (in_case, has_left) in [
    (period(1, through: 7), true),
    (period(1, through: 8), false),
    (period(15, through: 16), false),
  ] {
    var people = small_roster(), paper = sealed_motion()
    for at in [0, 2] { people.parties[at].in_case = in_case }
    for it in [to_cy, to_lee] {
      expect sealing.leaked_by(people, paper, it).is_empty() != has_left
    }

    expect sealing.leaked_by(people, paper, sent_sealed(:party(ann), :hand, 9)).is_empty()

    paper.sealed = paper.sealed.map(it => Attachment { ..it, cleared: [bo, cy] })
    expect sealing.leaked_by(people, paper, to_lee).is_empty()
  }
}

test "a sealed email leaks unless it's to an address that the recipient has given, at any time" {
  email = sent_sealed(:lawyer(lee), :email, 9)
  expect not leaks(Delivery { ..email, address: "Lee@Example.com" })
  expect not leaks(Delivery { ..email, day: march(4) })
  expect leaks(Delivery { ..email, address: "lea@example.com" })
  expect leaks(Delivery { ..email, to: :party(cy) })
}

test "sealed post leaks at any other spelling of the address, unless just that one is confirmed" {
  address = each("1 lee st", "1 Lee St.", "1 Lee  St", "1 Moss St")
  post = Delivery { ..sent_sealed(:lawyer(lee), each(Method.mail, Method.courier), 9), address }
  confirmation = Confirmation { to: :lawyer(lee), address }
  expect leaks(post) and not leaks(Delivery { ..post, method: :hand })
  expect not leaks(Delivery { ..post, confirmation })
  expect leaks(Delivery { ..post, confirmation, address: "2 Lee St" })
  expect leaks(Delivery { ..post, confirmation, to: :party(cy) })
  expect leaks(Delivery { ..post, confirmation, method: :email })
}

test "a leak stops the certificate until it's retrieved, and is then disclosed" {
  leak = sent_sealed(:lawyer(moss), :hand, 10)
  expect certified(sealed_motion(to_everyone() + [leak]), 20) is none

  for day, is_enough in Map.of([9, 10, 20, 21], day => (day, 10 <= day <= 20)) {
    retrieved = fixtures.retrieved(leak, day)
    disclosed = certified(sealed_motion(to_everyone() + [retrieved]), 20)?.disclosures
    expect (disclosed == some([retrieved])) == is_enough
  }
}
