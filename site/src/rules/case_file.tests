import ./dates
import ./fixtures {
  ann, bo, cy, di, filed, lee, march, moss, motion, paper_id, sealed_motion, sent, sent_sealed,
  served_case, small_case,
}

fn leaky_case() -> Case {
  small_case([sealed_motion([sent_sealed(:party(di), :mail, 8)])])
}

test "nobody can be removed while a record names them" {
  for id in [ann, cy, di] {
    expect leaky_case().changed(:remove_party(id)) fails Unsound {}
  }

  expect leaky_case().changed(:remove_lawyer(moss)) fails Unsound {}
  expect leaky_case().changed(:remove_party(bo)).people.parties.size == 3
}

test "an attachment that has been sent can't be dropped, which would hide a leak" {
  expect leaky_case().changed(:put_paper(motion())) fails Unsound {}
}

test "editing a paper keeps its deliveries" {
  next = leaky_case().changed(:put_paper(Paper { ..sealed_motion(), title: "Amended" }))
  expect next.papers == [Paper { ..leaky_case().papers[0], title: "Amended" }]
}

test "a delivery that's saved twice is recorded once, and only on a paper that exists" {
  change = Change.put_delivery(paper_id, sent(:lawyer(lee), :hand, 9), [])
  expect leaky_case().changed(change).changed(change).papers[0].deliveries.size == 2
  expect leaky_case().changed(:remove_paper(paper_id)).changed(change) fails Unsound {}
}

test "the last open weekday can't be closed" {
  var case = leaky_case()
  for weekday in 1..=4 { case = case.changed(:set_weekday(weekday, true)) }
  expect case.changed(:set_weekday(5, true)) fails Unsound {}
}

test "a longer calendar gains the new year's holidays, and keeps the changes to the old" {
  edited = leaky_case()
    .changed(:reopen_day(dates.date("2027-01-18")))
    .changed(:close_day(Closure { day: march(9), reason: "Snow" }))
  court = edited.changed(:extend_calendar(2028)).court
  expect court.is_open(dates.date("2027-01-18")) and not court.is_open(march(9))
  expect court.is_open(dates.date("2028-07-03")) and not court.is_open(dates.date("2028-07-04"))
}

test "a case reads back as it was saved, unless it has been damaged" {
  text = json.encode(leaky_case())
  expect read_case(text) == leaky_case()
  expect read_case(text.replace(`"filers":[1]`, `"filers":[9]`)) is none
  expect read_case(text.replace("2027-03-20", "2027-03-02")) is none
  expect read_case(text.replace(`"enclosed":[1]`, `"enclosed":[9]`)) is none
  expect read_case(text.replace(`"enclosed":[1]`, `"enclosed":[1,1]`)) is none
  expect read_case("[]") is none
}

test "nobody's name can be blank, in a case that's read or by a change" {
  (case, blank) = (leaky_case(), each("", "  ", "\u{a0}", "\u{200b}"))
  for name in [`"name":"Di"`, `"name":"Moss"`] {
    expect read_case(json.encode(case).replace(name, `"name":"` + blank + `"`)) is none
  }

  var party = case.people.parties[3], lawyer = case.people.lawyers[1]
  (party.contact.name, lawyer.contact.name) = (blank, blank)
  expect case.changed(:put_party(party)) fails Unsound {}
  expect case.changed(:put_lawyer(lawyer)) fails Unsound {}
}

test "once nothing names them, a party and a lawyer can be removed" {
  case = leaky_case()
    .changed(:remove_delivery(paper_id, DeliveryId(8)))
    .changed(:remove_party(di))
    .changed(:put_paper(motion()))
    .changed(:remove_party(cy))
    .changed(:remove_lawyer(moss))
  expect case.people.parties.map(party => party.id) == [ann, bo]
  expect case.people.lawyers.map(lawyer => lawyer.id) == [lee]
  expect case.papers == [motion()]
}

// The records needn't fit together, since it's each value's spelling that's being tried.
test "any case is the same after it's written and read" (case: Case) {
  expect json.try_decode<Case>(json.encode(case)) == case
}

test "a copy can't have come back if it was handed over, or before it was sent" {
  back = Delivery { ..sent(:lawyer(lee), :mail, 9), undelivered_on: march(9) }
  expect leaky_case().changed(:put_delivery(paper_id, back, [])).papers[0].deliveries[1] == back
  for wrong in [Delivery { ..back, method: :hand }, Delivery { ..back, day: march(10) }] {
    expect leaky_case().changed(:put_delivery(paper_id, wrong, [])) fails Unsound {}
  }
}

test "a paper's form can neither drop a filing nor bring one in" {
  case = filed(served_case(), 9)
  expect case.changed(:put_paper(sealed_motion())) == case
  expect served_case().changed(:put_paper(case.papers[0])) == served_case()
  expect small_case([]).changed(:put_paper(case.papers[0])).papers == [sealed_motion()]
}

test "filings are unmarked from the latest back, and only then can their paper be deleted" {
  once = filed(served_case(), 9)
  expect filed(once, 10).changed(:remove_last_filing(paper_id)) == once
  expect once.changed(:remove_paper(paper_id)) fails Unsound {}
  expect once.changed(:remove_last_filing(paper_id)).changed(:remove_paper(paper_id)).papers == []
  expect read_case(json.encode(once)) == once
}

const bo_reply = ReplyId { paper: paper_id, party: bo }

test "an extension is set, changed and removed, and only for a paper and a party that exist" {
  once = served_case().changed(:put_extension(bo_reply, march(29)))
  expect once.changed(:put_extension(bo_reply, march(30))).extensions.values() == [march(30)]
  expect once.changed(:remove_extension(bo_reply)) == served_case()
  for stranger in [
    ReplyId { ..bo_reply, paper: PaperId(9) },
    ReplyId { ..bo_reply, party: PartyId(9) },
  ] {
    expect once.changed(:put_extension(stranger, march(30))) fails Unsound {}
  }
}

test "deleting a paper or a party deletes its extensions, and no others" {
  cy_reply = ReplyId { paper: PaperId(2), party: cy }
  case = small_case([motion(), Paper { ..motion(), id: cy_reply.paper }])
    .changed(:put_extension(bo_reply, march(29)))
    .changed(:put_extension(cy_reply, march(30)))
  expect case.changed(:remove_paper(paper_id)).extensions.keys() == [cy_reply]
  expect case.changed(:remove_party(cy)).extensions.keys() == [bo_reply]
}

test "extensions read back, unless they name a paper or a party that isn't there" {
  case = served_case().changed(:put_extension(bo_reply, march(29)))
  text = json.encode(case)
  expect read_case(text) == case
  expect read_case(text.replace(`{"paper":1,"party":2}`, `{"paper":9,"party":2}`)) is none
  expect read_case(text.replace(`{"paper":1,"party":2}`, `{"paper":1,"party":9}`)) is none
}
