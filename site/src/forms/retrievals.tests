// A leak that has been retrieved, and the corrections that do and don't reopen it.
import test_tabs { BrowserTab, css, open_tab }
import ../pages { alerts, edit_person, plant, problems, type_address }
import ../rules/dates { date }
import ../rules/paper { Attachment, AttachmentId, Delivery, DeliveryId }
import ../sample

with test_tabs

const both_leaked = "Sealed Exhibit C and Exhibit D went to Priya Raman"
const edit_the_leak = "Edit the Dec 28 delivery to Priya Raman"

// Priya Raman was handed two exhibits on December 28. Nobody is cleared for C, which came back on
// January 7. D is for Glenn Okafor, whom she acted for through December 30.
fn open_retrieved_leak() -> BrowserTab {
  var case = sample.sample_case()
  (okafor, raman) = (case.people.parties[2].id, case.people.lawyers[1].id)
  case.papers.retain(paper => paper.kind == :opposition)
  case.papers[0].sealed = [
    Attachment { id: AttachmentId(1), label: "Exhibit C", cleared: [] },
    Attachment { id: AttachmentId(2), label: "Exhibit D", cleared: [okafor] },
  ]
  case.papers[0].deliveries.push(Delivery {
    id: DeliveryId(9),
    to: :lawyer(raman),
    method: :hand,
    day: date("2026-12-28"),
    address: "Courtroom 4",
    enclosed: [AttachmentId(1), AttachmentId(2)],
    retrieved_on: date("2027-01-07"),
    retrieved: [AttachmentId(1)],
    retrieved_from: :recipient,
  })

  tab = open_tab("/")
  plant(tab, case)
  expect tab.is_visible("Ready to certify.")
  tab
}

fn end_her_acting_earlier(tab: BrowserTab) {
  edit_person(tab, "Glenn Okafor", "Last day of lawyer 1", "2026-12-27")
}

test "correcting a lawyer's last day reopens a leak that it widens" {
  tab = open_retrieved_leak()
  end_her_acting_earlier(tab)
  expect problems(tab)[0] == both_leaked
}

test "a wider leak still shows what came back, and closes again if it's corrected away" {
  tab = open_retrieved_leak()
  end_her_acting_earlier(tab)
  expect tab.texts(css(".deliveries .remarks li")).reversed()[..2] == [
    "Sealed Exhibit C was sent in error. Retrieved on Jan 7.",
    "Sealed Exhibit C and Exhibit D aren’t for this recipient.",
  ]
  edit_person(tab, "Glenn Okafor", "Last day of lawyer 1", "2026-12-30")
  expect tab.is_visible("Ready to certify.")
}

test "correcting the day that a copy was sent reopens a leak that it widens" {
  tab = open_retrieved_leak()
  tab.click(edit_the_leak)
  expect alerts(tab) == []
  tab.type("Sent on", "2026-12-31")
  expect alerts(tab) == [
    "More has leaked than was retrieved, so this reopens the leak. If all of it has come back, enter the day again.",
  ]
  tab.click("Save")
  expect problems(tab)[0] == both_leaked

  tab.click("Mark retrieved from Priya Raman")
  tab.click("Save")
  expect problems(tab) == ["Glenn Okafor hasn’t been served"]
}

test "a correction that leaks no more keeps the retrieval, whatever was typed on the way" {
  tab = open_retrieved_leak()
  tab.click(edit_the_leak)
  for day in ["2026-12-31", "2026-12-30"] { tab.type("Sent on", day) }
  tab.click("Save")
  tab.click("Certificate")
  expect tab.texts(css(".disclosure")) == [
    "On December 30, 2026, sealed Exhibit C went in error to Priya Raman. That material was returned or destroyed on January 7, 2027.",
  ]
}

test "the wider leak can be marked retrieved in the form that corrects the day" {
  tab = open_retrieved_leak()
  tab.click(edit_the_leak)
  tab.type("Sent on", "2026-12-31")
  for day in ["", "2027-01-07"] { tab.type("Returned or destroyed on", day) }
  tab.click("Save")
  expect problems(tab) == ["Glenn Okafor hasn’t been served"]
}

test "a form that was already open doesn't close a leak that another tab has reopened" {
  tab = open_retrieved_leak()
  tab.click(edit_the_leak)
  end_her_acting_earlier(open_tab("/"))
  type_address(tab, "Courtroom 5")
  tab.click("Save")
  expect problems(tab)[0] == both_leaked and tab.is_visible("Courtroom 5")
}

test "a retrieval is only of what its form showed, if another tab finds more before it's saved" {
  tab = open_retrieved_leak()
  is_on_record = each(true, false)
  if not is_on_record {
    tab.click(edit_the_leak)
    tab.type("Returned or destroyed on", "")
    tab.click("Save")
  }

  tab.click(edit_the_leak)
  tab.type("Returned or destroyed on", "2027-01-08")
  end_her_acting_earlier(open_tab("/"))
  tab.click("Save")
  expect problems(tab)[0] == both_leaked and tab.count(css("dialog")) == 0
}

test "a retrieval is kept when an attachment that didn't leak is unticked" {
  tab = open_retrieved_leak()
  tab.click(edit_the_leak)
  tab.click("Exhibit D")
  tab.click("Save")
  expect problems(tab) == ["Glenn Okafor hasn’t been served"]
}

type Detour = recipient | method | day | leaked_exhibit | other_exhibit

// Changes one of the form's fields, and changes it back.
fn take_detour(tab: BrowserTab, detour: Detour) {
  match detour {
    :recipient => for name in ["Roy Dunmore", "Priya Raman"] { tab.type("Sent to", name) }
    :method => for method in ["Email", "Mail", "Hand"] { tab.click(method) }
    :day => for day in ["2026-12-31", "", "2026-12-28"] { tab.type("Sent on", day) }
    :leaked_exhibit => for _ in 0..2 { tab.click("Exhibit C") }
    :other_exhibit => for _ in 0..2 { tab.click("Exhibit D") }
  }
}

test "changing any field and changing it back leaves a delivery as it was" {
  set_time_limit(120s)
  tab = open_retrieved_leak()
  before = tab.stored(:unsent, "case")
  tab.click(edit_the_leak)
  take_detour(tab, each(Detour.all))
  tab.click("Save")
  expect tab.count(css("dialog")) == 0 and tab.stored(:unsent, "case") == before
}

test "a retrieval that's being entered is only from the recipient that the form then showed" {
  tab = open_tab("/")
  tab.click("Mark retrieved from Celia Park")
  tab.type("Sent to", "Roy Dunmore")
  tab.click("Save")
  expect problems(tab)[0] == "Sealed Exhibit C went to Roy Dunmore"
}
