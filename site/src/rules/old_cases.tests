import ./case_file { Case }
import ./certificate
import ./fixtures { filed, has_open_leak, march, served_case }
import ./paper { AttachmentId }

// A case as it was saved before post could stray or a clearance lapse. Di was mailed two exhibits,
// and was cleared only for B. So it was A that had leaked, and that was retrieved.
const version_1_case = `
  {"caption": {"title": "Ann v. Di", "number": "1", "court_name": "Court", "signer": "Sam"},
  "people": {"lawyers": [], "parties": [
    {"id": 1, "contact": {"name": "Ann", "address": "1 Ann St", "consents": []},
      "role": "plaintiff", "in_case": {"from": "2027-03-01"}, "engagements": []},
    {"id": 4, "contact": {"name": "Di", "address": "1 Di St", "consents": []},
      "role": "defendant", "in_case": {"from": "2027-03-01", "through": "2027-03-20"},
      "engagements": []}]},
  "court": {"first": "2027-03-01", "last": "2027-03-31", "closed_weekdays": [6, 7], "closures": []},
  "papers": [{"id": 1, "title": "Motion", "kind": "motion", "dated": "2027-03-08", "filers": [1],
    "sealed": [{"id": 1, "label": "A", "cleared": []}, {"id": 2, "label": "B", "cleared": [4]}],
    "deliveries": [{"id": 8, "to": {"party": 4}, "method": "mail", "day": "2027-03-08",
      "address": "1 Di St", "enclosed": [1, 2], "retrieved_on": "2027-03-09"}]}]}
  `

const moved = (`"1 Di St", "enclosed"`, `"PO Box 9", "enclosed"`)
const left = ("2027-03-20", "2027-03-07")
const only_a = ("[1, 2]", "[1]")
const only_b = ("[1, 2]", "[2]")

fn opened_with(edits: [(Str, Str)]) -> Case {
  var text: Text = version_1_case
  for (from, to) in edits { text = text.replace(from, to) }
  case_file.read_case(text) else panic("an earlier release's case has to open")
}

test "a retrieval in a version 1 case isn't of material that only now counts as leaked" {
  reason = each(moved, left)
  expect has_open_leak(opened_with([reason]))
  expect has_open_leak(opened_with([reason, only_b]))
}

test "a retrieval in a version 1 case stands if no more has leaked" {
  for case in [opened_with([]), opened_with([moved, only_a]), opened_with([left, only_a])] {
    expect case.papers[0].deliveries[0].retrieved_on == march(9) and not has_open_leak(case)
  }
}

test "once the wider leak is marked retrieved, it stays so when the case is opened again" {
  opened = opened_with([each(moved, left)])
  (paper, sent) = (opened.papers[0], opened.papers[0].deliveries[0])
  case = opened.changed(
    :put_delivery(paper.id, Delivery { ..sent, retrieved_on: march(10) }, sent.enclosed)
  )
  expect not has_open_leak(case) and case_file.read_case(json.encode(case)) == case
}

const version_2 = (`{"caption"`, `{"stet_version": 2, "caption"`)

test "a version 2 case keeps its retrievals, which were already of all that leaks" {
  expect opened_with([version_2, moved]).papers[0].deliveries[0].retrieved_on == march(9)
}

test "a version 1 or 2 case opens with nothing filed or undelivered" {
  for case in [opened_with([]), opened_with([version_2])] {
    expect case.papers[0].deliveries.map(it => it.undelivered_on) == [none]
    expect case.papers[0].filings.is_empty()
  }
}

test "a version 3 case opens with its filings, and no extensions" {
  case = filed(served_case(), 9)
  text = json.encode(case)
    .replace(`"stet_version":5`, `"stet_version":3`)
    .replace(`,"extensions":[]`, "")
  expect text.contains(`"stet_version":3`) and not text.contains("extensions")
  expect case_file.read_case(text) == case
}

const version_4 = (`{"caption"`, `{"stet_version": 4, "caption"`)

test "a version 4 case's retrieval is of what leaks as it's opened, and from whoever has that" {
  (a, b) = (AttachmentId(1), AttachmentId(2))
  in_place = opened_with([version_4]).papers[0].deliveries[0]
  expect in_place.retrieved == [a] and in_place.retrieved_from == :recipient
  astray = opened_with([version_4, moved]).papers[0].deliveries[0]
  expect astray.retrieved == [a, b] and astray.retrieved_from == :stray_address
}

test "a version 4 case's copy that no longer leaked still serves, and isn't disclosed" {
  case = opened_with([version_4, only_b])
  signed = certificate.certify(case.people, case.court, case.papers[0], march(20))
  expect signed?.entries.size == 1 and signed?.disclosures.size == 0
}
