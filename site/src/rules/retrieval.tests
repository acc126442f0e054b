import ./fixtures {
  bo, cy, di, exhibit, has_open_leak, lee, march, moss, paper_id, period, retrieved, sealed_motion,
  sent_sealed, small_case,
}
import ./paper { Method }
import ./roster { Engagement, Party }
import ./service

test "a retrieval stands until more of that delivery turns out to have leaked" {
  second = Attachment { id: AttachmentId(2), label: "Exhibit B", cleared: [di] }
  var case = small_case([sealed_motion([sent_sealed(:party(di), :mail, 8)])])
  case.papers[0].sealed = case.papers[0].sealed + [second]
  case.papers[0].deliveries[0].enclosed.push(second.id)
  case.papers[0].deliveries[0] = retrieved(case.papers[0].deliveries[0], 9)

  var edited = Paper { ..case.papers[0], title: "Amended" }
  expect not has_open_leak(case.changed(:put_paper(edited)))
  edited.sealed = [edited.sealed[0], Attachment { ..second, cleared: [] }]
  expect has_open_leak(case.changed(:put_paper(edited)))
}

test "a retrieval isn't moved to another recipient or day, unless the change reports it" {
  leak = retrieved(sent_sealed(:party(di), :mail, 8), 9)
  case = small_case([sealed_motion([leak])])
  to_bo = retrieved(Delivery { ..leak, to: :party(bo) }, 9, from: :stray_address)
  for moved in [to_bo, retrieved(leak, 8)] {
    reopened = case.changed(:put_delivery(paper_id, moved, []))
    expect reopened.papers[0].deliveries == [Delivery { ..moved, retrieved_from: none }]
    expect has_open_leak(reopened)
    expect case.changed(:put_delivery(paper_id, moved, [exhibit])).papers[0].deliveries == [moved]
  }
}

test "a retrieval from one stray address isn't moved to another" {
  leak = Delivery {
    ..retrieved(sent_sealed(:lawyer(lee), :email, 8), 9, from: :stray_address),
    address: "lea@example.com",
  }

  case = small_case([sealed_motion([leak])])
  for (address, is_kept) in [("Lea@example.com", true), ("leo@example.com", false)] {
    next = case.changed(:put_delivery(paper_id, Delivery { ..leak, address }, []))
    expect has_open_leak(next) != is_kept
  }
}

test "filling in a blank address keeps a retrieval only if the address is the recipient's" {
  leak = retrieved(
    Delivery { ..sent_sealed(:party(di), :mail, 8), address: "" },
    9,
    from: :stray_address,
  )
  case = small_case([sealed_motion([leak])])
  for (address, is_kept) in [("1 Di St", true), ("1 Bo St", false)] {
    next = case.changed(:put_delivery(paper_id, Delivery { ..leak, address }, []))
    expect has_open_leak(next) != is_kept
  }
}

type Recipient = to_lee | to_moss | to_cy | to_di
type Client = for_bo | for_cy | for_di

// A change to the people or the clearances.
type Event =
  | moves(Recipient, to_stray_address: Bool)
  | is_acted_for(Client, by_lee: Bool, by_moss: Bool)
  | leaves(Client, has_left: Bool)
  | clears(is_second: Bool, cleared: List<Client>)

const second_exhibit = AttachmentId(2)
const stray_address = "9 Old Road"

fn person_of(recipient: Recipient) -> Person {
  [Person.lawyer(lee), :lawyer(moss), :party(cy), :party(di)][Int(recipient)]
}

fn change_for(case: Case, event: Event) -> Change {
  (parties, lawyers) = (case.people.parties, case.people.lawyers)
  match event {
    :moves(recipient, to_stray_address) => {
      address: Text = if to_stray_address { stray_address } else { "1 New Street" }
      if lawyers.get(Int(recipient)) is some(it) {
        :put_lawyer(roster.Lawyer { ..it, contact: roster.Contact { ..it.contact, address } })
      } else {
        party = parties[Int(recipient)]
        :put_party(Party { ..party, contact: roster.Contact { ..party.contact, address } })
      }
    }
    :is_acted_for(client, by_lee, by_moss) => :put_party(Party {
      ..parties[Int(client) + 1],
      engagements: [lee, moss]
        .filter(lawyer => if lawyer == lee { by_lee } else { by_moss })
        .map(lawyer => Engagement { lawyer, period: period(1) }),
    })
    :leaves(client, has_left) => :put_party(Party {
      ..parties[Int(client) + 1],
      in_case: period(1, through: if has_left { 7 } else { 20 }),
    })
    :clears(is_second, cleared) => {
      var sealed: List<Attachment> = case.papers[0].sealed
      sealed[if is_second { 1 } else { 0 }].cleared = cleared.map(it => [bo, cy, di][Int(it)])
      :put_paper(Paper { ..case.papers[0], sealed })
    }
  }
}

// The copy has two exhibits. Only Cy is cleared for the first, and everyone is for the second.
test "what was retrieved stays so through any run of changes to people and clearances" (
  recipient: Recipient,
  method: Method,
  has_strayed: Bool,
  events: List<Event>,
) {
  var sent = sent_sealed(person_of(recipient), method, 9), paper = sealed_motion()
  if has_strayed { sent.address = stray_address }
  (sent.enclosed, sent.retrieved_on) = ([exhibit, second_exhibit], march(10))
  paper.sealed =
    paper.sealed + [Attachment { id: second_exhibit, label: "Exhibit B", cleared: [bo, cy, di] }]

  var case = small_case([paper])
  reported = sealing.leaked_by(case.people, paper, sent).map(it => it.id)
  case = case.changed(:put_delivery(paper.id, sent, reported))
  for event in events {
    case = case.changed(change_for(case, event))
    (people, now) = (case.people, case.papers[0])
    leaked = sealing.leaked_by(people, now, now.deliveries[0]).map(it => it.id)
    expect reported.all(id => leaked.has(id))
    expect reported.is_empty() or now.deliveries[0].retrieved_on == march(10)
    expect has_open_leak(case) == leaked.any(id => not reported.has(id))
    for party in people.parties {
      if now.sealed_for(party).any(it => reported.has(it.id)) {
        expect not service.serves(people, now, now.deliveries[0], party)
      }
    }
  }
}
