import json
import ./case_file
import ./certificate
import ./fixtures { march }

// A case as it was saved before post could stray or a clearance lapse. Di was mailed two exhibits,
// and was cleared only for B. So it was A that had leaked, and that came back.
const earlier_case = `
  {"caption": {"title": "Ann v. Di", "number": "1", "court_name": "Court", "signer": "Sam"},
  "people": {"lawyers": [], "parties": [
    {"id": 1, "contact": {"name": "Ann", "address": "1 Ann St", "consents": []},
      "role": "plaintiff", "in_case": {"from": "2027-03-01"}, "engagements": []},
    {"id": 4, "contact": {"name": "Di", "address": "1 Di St", "consents": []},
      "role": "defendant", "in_case": {"from": "2027-03-01", "through": "2027-03-20"},
      "engagements": []}]},
  "court": {"first": "2027-03-01", "last": "2027-03-31", "closed_weekdays": [6, 7], "closures": []},
  "papers": [{"id": 1, "title": "Motion", "kind": "motion", "dated": "2027-03-08", "filers": [1],
    "sealed": [{"id": 1, "label": "A", "cleared": []}, {"id": 2, "label": "B", "cleared": [4]}],
    "deliveries": [{"id": 8, "to": {"party": 4}, "method": "mail", "day": "2027-03-08",
      "address": "1 Di St", "enclosed": [1, 2], "retrieved_on": "2027-03-09"}]}]}
  `

const moved = (`"1 Di St", "enclosed"`, `"PO Box 9", "enclosed"`)
const left = ("2027-03-20", "2027-03-07")
const only_a = ("[1, 2]", "[1]")
const only_b = ("[1, 2]", "[2]")

fn opened_with(edits: [(Str, Str)]) -> Case {
  var text: Text = earlier_case
  for (from, to) in edits { text = text.replace(from, to) }
  case_file.read_case(text) else panic("an earlier release's case has to open")
}

fn has_open_leak(case: Case) -> Bool {
  certificate.obstacles(case.people, case.papers[0], march(20)).any(it => it is :leak(_))
}

test "a retrieval in an earlier release's case isn't of material that only now counts as leaked" {
  reason = each(moved, left)
  expect has_open_leak(opened_with([reason]))
  expect has_open_leak(opened_with([reason, only_b]))
}

test "a retrieval in an earlier release's case stands if no more has leaked" {
  for case in [opened_with([]), opened_with([moved, only_a]), opened_with([left, only_a])] {
    expect case.papers[0].deliveries[0].retrieved_on == march(9)
  }
}

test "once the wider leak is marked retrieved, it stays so when the case is opened again" {
  var case = opened_with([each(moved, left)])
  case.papers[0].deliveries[0].retrieved_on = march(10)
  expect case_file.read_case(json.encode(case)) == case
}

const version_2 = (`{"caption"`, `{"stet_version": 2, "caption"`)

test "a version 2 case keeps its retrievals, which were already of all that leaks" {
  expect opened_with([version_2, moved]).papers[0].deliveries[0].retrieved_on == march(9)
}

test "an earlier release's case opens with nothing filed or undelivered" {
  for case in [opened_with([]), opened_with([version_2])] {
    expect case.papers[0].deliveries.map(it => it.undelivered_on) == [none]
    expect case.papers[0].filings.is_empty()
  }
}
