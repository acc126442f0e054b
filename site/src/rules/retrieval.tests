import json
import ./case_file
import ./certificate
import ./fixtures {
  bo, cy, di, exhibit, has_open_leak, lee, march, moss, period, sealed_motion, sent_sealed,
  small_case,
}
import ./paper { Method }
import ./roster { Engagement, Person }
import ./service

// A case as it was saved before post could stray or a clearance lapse. Di was mailed two exhibits,
// and was cleared only for B. So it was A that had leaked, and that came back.
const earlier_case = `
  {"caption": {"title": "Ann v. Di", "number": "1", "court_name": "Court", "signer": "Sam"},
  "people": {"lawyers": [], "parties": [
    {"id": 1, "contact": {"name": "Ann", "address": "1 Ann St", "consents": []},
      "role": "plaintiff", "in_case": {"from": "2027-03-01"}, "engagements": []},
    {"id": 4, "contact": {"name": "Di", "address": "1 Di St", "consents": []},
      "role": "defendant", "in_case": {"from": "2027-03-01", "through": "2027-03-20"},
      "engagements": []}]},
  "court": {"first": "2027-03-01", "last": "2027-03-31", "closed_weekdays": [6, 7], "closures": []},
  "papers": [{"id": 1, "title": "Motion", "kind": "motion", "dated": "2027-03-08", "filers": [1],
    "sealed": [{"id": 1, "label": "A", "cleared": []}, {"id": 2, "label": "B", "cleared": [4]}],
    "deliveries": [{"id": 8, "to": {"party": 4}, "method": "mail", "day": "2027-03-08",
      "address": "1 Di St", "enclosed": [1, 2], "retrieved_on": "2027-03-09"}]}]}
  `

const moved = (`"1 Di St", "enclosed"`, `"PO Box 9", "enclosed"`)
const left = ("2027-03-20", "2027-03-07")
const only_a = ("[1, 2]", "[1]")
const only_b = ("[1, 2]", "[2]")

fn opened_with(edits: [(Str, Str)]) -> Case {
  var text: Text = earlier_case
  for (from, to) in edits { text = text.replace(from, to) }
  case_file.read_case(text) else panic("an earlier release's case has to open")
}

test "a retrieval in an earlier release's case isn't of material that only now counts as leaked" {
  reason = each(moved, left)
  expect has_open_leak(opened_with([reason]))
  expect has_open_leak(opened_with([reason, only_b]))
}

test "a retrieval in an earlier release's case stands if no more has leaked" {
  for case in [opened_with([]), opened_with([moved, only_a]), opened_with([left, only_a])] {
    expect case.papers[0].deliveries[0].retrieved_on == march(9) and not has_open_leak(case)
  }
}

test "once the wider leak is marked retrieved, it stays so when the case is opened again" {
  opened = opened_with([each(moved, left)])
  (paper, sent) = (opened.papers[0], opened.papers[0].deliveries[0])
  case = opened.changed(
    :put_delivery(paper.id, Delivery { ..sent, retrieved_on: march(10) }, sent.enclosed)
  )
  expect not has_open_leak(case) and case_file.read_case(json.encode(case)) == case
}

const version_2 = (`{"caption"`, `{"stet_version": 2, "caption"`)

test "a version 2 case keeps its retrievals, which were already of all that leaks" {
  expect opened_with([version_2, moved]).papers[0].deliveries[0].retrieved_on == march(9)
}

test "an earlier release's case opens with nothing filed or undelivered" {
  for case in [opened_with([]), opened_with([version_2])] {
    expect case.papers[0].deliveries.map(it => it.undelivered_on) == [none]
    expect case.papers[0].filings.is_empty()
  }
}

const version_4 = (`{"caption"`, `{"stet_version": 4, "caption"`)

test "a version 4 case's retrieval is of what leaks as it's opened, and from whoever has that" {
  (a, b) = (AttachmentId(1), AttachmentId(2))
  in_place = opened_with([version_4]).papers[0].deliveries[0]
  expect in_place.retrieved == [a] and in_place.retrieved_from == :recipient
  astray = opened_with([version_4, moved]).papers[0].deliveries[0]
  expect astray.retrieved == [a, b] and astray.retrieved_from == :stray_address
}

test "a version 4 case's copy that no longer leaked still serves, and isn't disclosed" {
  case = opened_with([version_4, only_b])
  signed = certificate.certify(case.people, case.court, case.papers[0], march(20))
  expect signed?.entries.size == 1 and signed?.disclosures.size == 0
}

type Reader = to_lee | to_moss | to_cy | to_di
type Client = for_bo | for_cy | for_di

// A change to the people or the clearances.
type Event =
  | moves(Reader, to_stray_address: Bool)
  | is_acted_for(Client, by_lee: Bool, by_moss: Bool)
  | leaves(Client, has_left: Bool)
  | clears(is_second: Bool, cleared: List<Client>)

const second_exhibit = AttachmentId(2)
const stray_address = "9 Old Road"

fn person_of(reader: Reader) -> Person {
  [Person.lawyer(lee), :lawyer(moss), :party(cy), :party(di)][Int(reader)]
}

fn change_for(case: Case, event: Event) -> Change {
  (parties, lawyers) = (case.people.parties, case.people.lawyers)
  match event {
    :moves(reader, to_stray_address) => {
      address: Text = if to_stray_address { stray_address } else { "1 New Street" }
      if lawyers.get(Int(reader)) is some(it) {
        :put_lawyer(roster.Lawyer { ..it, contact: roster.Contact { ..it.contact, address } })
      } else {
        party = parties[Int(reader)]
        :put_party(Party { ..party, contact: roster.Contact { ..party.contact, address } })
      }
    }
    :is_acted_for(client, by_lee, by_moss) => :put_party(Party {
      ..parties[Int(client) + 1],
      engagements: [lee, moss]
        .filter(lawyer => if lawyer == lee { by_lee } else { by_moss })
        .map(lawyer => Engagement { lawyer, period: period(1) }),
    })
    :leaves(client, has_left) => :put_party(Party {
      ..parties[Int(client) + 1],
      in_case: period(1, through: if has_left { 7 } else { 20 }),
    })
    :clears(is_second, cleared) => {
      var sealed: List<Attachment> = case.papers[0].sealed
      sealed[if is_second { 1 } else { 0 }].cleared = cleared.map(it => [bo, cy, di][Int(it)])
      :put_paper(Paper { ..case.papers[0], sealed })
    }
  }
}

// The copy has two exhibits. Only Cy is cleared for the first, and everyone is for the second.
test "what came back stays so through any run of changes to people and clearances" (
  reader: Reader,
  method: Method,
  has_strayed: Bool,
  events: List<Event>,
) {
  var sent = sent_sealed(person_of(reader), method, 9), paper = sealed_motion()
  if has_strayed { sent.address = stray_address }
  (sent.enclosed, sent.retrieved_on) = ([exhibit, second_exhibit], march(10))
  paper.sealed =
    paper.sealed + [Attachment { id: second_exhibit, label: "Exhibit B", cleared: [bo, cy, di] }]

  var case = small_case([paper])
  back = sealing.leaked_by(case.people, paper, sent).map(it => it.id)
  case = case.changed(:put_delivery(paper.id, sent, back))
  for event in events {
    case = case.changed(change_for(case, event))
    (people, now) = (case.people, case.papers[0])
    leaked = sealing.leaked_by(people, now, now.deliveries[0]).map(it => it.id)
    expect back.all(id => leaked.has(id))
    expect back.is_empty() or now.deliveries[0].retrieved_on == march(10)
    expect has_open_leak(case) == leaked.any(id => not back.has(id))
    for party in people.parties {
      if now.sealed_for(party).any(it => back.has(it.id)) {
        expect not service.serves(people, now, now.deliveries[0], party)
      }
    }
  }
}
