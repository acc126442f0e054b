import ./calendar { Closure }
import ./case_file { Caption, Case, Change }
import ./fixtures {
  ann, bo, cy, di, exhibit, filed, march, moss, period, sent, sent_sealed, served_case,
}
import ./paper { Attachment, AttachmentId, Delivery, DeliveryId }
import ./roster { Engagement, Party, PartyId }

fn status(case: Case) -> Status {
  status_of(case.people, case.court, case.papers[0], march(20))
}

fn with_copy(case: Case, copy_sent: Delivery) -> Case {
  case.changed(:put_delivery(case.papers[0].id, copy_sent, [exhibit]))
}

fn without_copy(case: Case, id: DeliveryId) -> Case {
  case.changed(:remove_delivery(case.papers[0].id, id))
}

fn subjects(case: Case) -> List<Text> {
  :to_amend(found) = status(case) else panic("it isn't to amend")
  found.map(difference => match difference {
    :title(_, _) => "title"
    :dated(_, _) => "date"
    :filers(_, _) => "filers"
    :no_longer_owed(_) => "no longer owed"
    :newly_owed(_) => "newly owed"
    :service(aspect, _, _) => aspect.name
    :disclosure(none, _) => "added"
    :disclosure(_, none) => "withdrawn"
    :disclosure(_, _) => "revised"
  })
}

test "a paper is ready, then filed, and has problems like any other" {
  case = filed(served_case(), 9)
  expect status(served_case()) == :ready and status(case) == :filed
  expect status(without_copy(case, DeliveryId(9))) == :blocked([:unserved(case.people.parties[3])])
}

test "each fact that a filing states is a difference once it changes, until it's changed back" {
  case = filed(served_case(), 9)
  (paper, parties) = (case.papers[0], case.people.parties)
  (mailed, handed, sealed) = (paper.deliveries[0], paper.deliveries[1], paper.sealed[0])
  changes: List<(Change, List<Text>)> = [
    (:put_paper(Paper { ..paper, title: "Plea" }), ["title"]),
    (:put_paper(Paper { ..paper, dated: march(7) }), ["date"]),
    (:put_paper(Paper { ..paper, filers: [ann, di] }), ["filers", "no longer owed"]),
    (:put_paper(Paper { ..paper, kind: :notice }), ["deadline", "deadline", "deadline"]),
    (:put_paper(Paper { ..paper, sealed: [Attachment { ..sealed, label: "B" }] }), ["sealed"]),
    (
      :put_paper(Paper { ..paper, sealed: [Attachment { ..sealed, cleared: [bo, cy] }] }),
      ["sealed"],
    ),
    (:remove_party(bo), ["no longer owed"]),
    (:put_party(Party { ..parties[1], id: PartyId(5) }), ["newly owed"]),
    (:put_delivery(paper.id, Delivery { ..handed, address: "Court" }, []), ["address"]),
    (
      :put_delivery(paper.id, Delivery { ..handed, method: :courier, day: march(8) }, []),
      ["method", "day"],
    ),
    (:close_day(Closure { day: march(23), reason: "Snow" }), ["deadline"]),
  ]

  for (change, expected) in changes { expect subjects(case.changed(change)) == expected }
  expect status(with_copy(with_copy(case, Delivery { ..mailed, method: :hand }), mailed)) == :filed

  engagements = [Engagement { lawyer: moss, period: period(1) }]
  represented = case.changed(:put_party(Party { ..parties[3], engagements }))
  expect subjects(with_copy(represented, Delivery { ..handed, to: :lawyer(moss) })) == ["recipient"]
}

test "names, firms, roles, the caption and an attachment that nobody is owed are no difference" {
  var case = filed(served_case(), 9)
  case.caption = Caption { title: "A", number: "B", court_name: "C", signer: "D" }
  for edit party in case.people.parties { (party.contact.name, party.role) = ("E", :intervenor) }
  for edit lawyer in case.people.lawyers { (lawyer.contact.name, lawyer.firm) = ("F", "G") }
  unsent = Attachment { id: AttachmentId(2), label: "Exhibit B", cleared: [] }
  case.papers[0].sealed = case.papers[0].sealed + [unsent]
  expect status(case) == :filed
}

test "a spare copy is a difference only if it's complete sooner, wherever it is in the list" {
  case = filed(served_case(), 9)
  for (day, is_difference) in [(8, true), (9, false), (10, false)] {
    spare = Delivery { ..sent(:party(di), :hand, day), id: DeliveryId(1), address: "Court" }
    var next = with_copy(case, spare)
    if each(false, true) { next.papers[0].deliveries.reverse() }
    expect (status(next) != :filed) == is_difference
  }
}

test "disclosures are compared by what they say, and two that are alike count as two" {
  leak = Delivery { ..sent_sealed(:lawyer(moss), :mail, 10), retrieved_on: march(11) }
  twin = Delivery { ..leak, id: DeliveryId(1) }
  case = filed(with_copy(served_case(), leak), 11)
  expect subjects(with_copy(case, twin)) == ["added"]
  expect status(without_copy(with_copy(case, twin), leak.id)) == :filed
  expect subjects(without_copy(filed(with_copy(case, twin), 11), leak.id)) == ["withdrawn"]
  for corrected in [
    Delivery { ..leak, retrieved_on: march(12) },
    Delivery { ..leak, day: march(9) },
    Delivery { ..leak, address: "2 Moss St" },
  ] {
    expect subjects(with_copy(case, corrected)) == ["revised"]
  }

  back = Delivery { ..leak, undelivered_on: march(12) }
  expect subjects(with_copy(case, back)) == ["added"]
  amended = filed(with_copy(case, back), 12)
  expect subjects(with_copy(amended, Delivery { ..back, undelivered_on: march(13) })) == ["revised"]
  expect subjects(with_copy(amended, leak)) == ["withdrawn"]
}

fn days_to_sign(case: Case) -> List<Int> {
  days = march(1).through(march(31)).filter_map(day => {
    offered(case.people, case.court, case.papers[0], day, march(13))?.signed_on
  })

  days.map(it => Int(it.day))
}

test "a certificate is signed from the paper's last event through today, and not while it's filed" {
  (case, spare) = (served_case(), sent(:party(di), :mail, 10))
  expect days_to_sign(case) == [9, 10, 11, 12, 13]
  expect days_to_sign(with_copy(case, spare)) == [10, 11, 12, 13]
  expect days_to_sign(with_copy(case, Delivery { ..spare, retrieved_on: march(11) }))
    == [11, 12, 13]
  expect days_to_sign(with_copy(case, Delivery { ..spare, undelivered_on: march(12) })) == [12, 13]
  expect days_to_sign(with_copy(case, Delivery { ..spare, undelivered_on: march(14) })) == []
  expect days_to_sign(filed(case, 12)) == []
  expect days_to_sign(filed(case, 12).changed(:remove_party(bo))) == [12, 13]
}
