import ./fixtures {
  ann, bo, cy, lee, march, moss, period, sealed_motion, sent_sealed, small_roster,
}
import ./paper { Confirmation, Method }

fn leaks(delivery: Delivery) -> Bool {
  not leaked_by(small_roster(), sealed_motion(), delivery).is_empty()
}

test "sealed material leaks to anyone who isn't cleared, or then acting for someone who is" {
  expect not leaks(sent_sealed(:lawyer(lee), :mail, 10))
  expect leaks(sent_sealed(:lawyer(lee), :mail, 11))
  expect leaks(sent_sealed(:lawyer(moss), :mail, 11))
  expect leaks(sent_sealed(:party(bo), :email, 2))
  expect not leaks(sent_sealed(:party(cy), :mail, 9))
  expect not leaks(sent_sealed(:party(ann), :mail, 9))
}

test "leaving ends a clearance, but not a filer's right or a lawyer's for another client" {
  (to_cy, to_lee) = (sent_sealed(:party(cy), :hand, 9), sent_sealed(:lawyer(lee), :hand, 9))
  for (in_case, has_left) in [
    (period(1, through: 7), true),
    (period(1, through: 8), false),
    (period(15, through: 16), false),
  ] {
    var people = small_roster(), paper = sealed_motion()
    for at in [0, 2] { people.parties[at].in_case = in_case }
    for it in [to_cy, to_lee] { expect leaked_by(people, paper, it).is_empty() != has_left }

    expect leaked_by(people, paper, sent_sealed(:party(ann), :hand, 9)).is_empty()

    paper.sealed = paper.sealed.map(it => Attachment { ..it, cleared: [bo, cy] })
    expect leaked_by(people, paper, to_lee).is_empty()
  }
}

test "a sealed email leaks unless it's to an address that the recipient has given, at any time" {
  email = sent_sealed(:lawyer(lee), :email, 9)
  expect not leaks(Delivery { ..email, address: "Lee@Example.com" })
  expect not leaks(Delivery { ..email, day: march(4) })
  expect leaks(Delivery { ..email, address: "lea@example.com" })
  expect leaks(Delivery { ..email, to: :party(cy) })
}

test "sealed post leaks at any other spelling of the address, unless just that one is confirmed" {
  address = each("1 lee st", "1 Lee St.", "1 Lee  St", "1 Moss St")
  post = Delivery { ..sent_sealed(:lawyer(lee), each(Method.mail, Method.courier), 9), address }
  confirmation = Confirmation { to: :lawyer(lee), address }
  expect leaks(post) and not leaks(Delivery { ..post, method: :hand })
  expect not leaks(Delivery { ..post, confirmation })
  expect leaks(Delivery { ..post, confirmation, address: "2 Lee St" })
  expect leaks(Delivery { ..post, confirmation, to: :party(cy) })
  expect leaks(Delivery { ..post, confirmation, method: :email })
}
