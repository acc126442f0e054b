// Marking a leak as retrieved, and what later corrections do to that.
import test_tabs { BrowserTab, css, open_tab }
import ../pages {
  alerts, deadlines, differences, edit_by, edit_person, file_the_motion, fix_the_motion, key_in,
  open_elsewhere, pick, plant, press, problems, read_certificate, remarks_on, retrieve, send_copy,
  sign, statuses, toggle_confirmation, type_address,
}
import ../rules/dates { date }
import ../rules/paper { Attachment, AttachmentId, Delivery, DeliveryId }
import ../sample

with test_tabs

const edit_parks_copy = "Edit the Jan 5 delivery to Celia Park"
const more_has_leaked = "More has leaked than was retrieved, so this reopens the leak. If all of it has come back, enter the day again."

// Entering a retrieval.

test "a leak can't be retrieved before it was sent" {
  tab = open_tab("/")
  tab.click("Mark retrieved from Celia Park")
  tab.type("Returned or destroyed on", "2027-01-04")
  tab.click("Save")
  expect alerts(tab) == ["It can only be retrieved between the day it was sent and today."]
}

test "a retrieval from one recipient isn't carried over to another" {
  tab = open_tab("/")
  fix_the_motion(tab)
  tab.click(edit_parks_copy)
  tab.type("Sent to", "Roy Dunmore")
  tab.click("Save")
  expect problems(tab)[0] == "Sealed Exhibit C went to Roy Dunmore"
}

test "a retrieval that's being entered is only from the recipient that the form then showed" {
  tab = open_tab("/")
  tab.click("Mark retrieved from Celia Park")
  tab.type("Sent to", "Roy Dunmore")
  tab.click("Save")
  expect problems(tab)[0] == "Sealed Exhibit C went to Roy Dunmore"
}

// Corrections after which more has leaked, and those after which it hasn't.

const both_leaked = "Sealed Exhibit C and Exhibit D went to Priya Raman"
const edit_the_leak = "Edit the Dec 28 delivery to Priya Raman"

// Priya Raman was handed two exhibits on December 28. Nobody is cleared for C, which was
// retrieved on January 7. D is for Glenn Okafor, whom she acted for through December 30.
fn open_retrieved_leak() -> BrowserTab {
  var case = sample.sample_case()
  (okafor, raman) = (case.people.parties[2].id, case.people.lawyers[1].id)
  case.papers.retain(paper => paper.kind == :opposition)
  case.papers[0].sealed = [
    Attachment { id: AttachmentId(1), label: "Exhibit C", cleared: [] },
    Attachment { id: AttachmentId(2), label: "Exhibit D", cleared: [okafor] },
  ]
  case.papers[0].deliveries.push(Delivery {
    id: DeliveryId(9),
    to: :lawyer(raman),
    method: :hand,
    day: date("2026-12-28"),
    address: "Courtroom 4",
    enclosed: [AttachmentId(1), AttachmentId(2)],
    retrieved_on: date("2027-01-07"),
    retrieved: [AttachmentId(1)],
    retrieved_from: :recipient,
  })

  tab = open_tab("/")
  plant(tab, case)
  expect tab.is_visible("Ready to certify.")
  tab
}

fn end_her_acting_earlier(tab: BrowserTab) {
  edit_person(tab, "Glenn Okafor", "Last day of lawyer 1", "2026-12-27")
}

test "correcting a lawyer's last day reopens a leak that it widens" {
  tab = open_retrieved_leak()
  end_her_acting_earlier(tab)
  expect problems(tab)[0] == both_leaked
}

test "a wider leak still shows what was retrieved, and closes again if it's corrected away" {
  tab = open_retrieved_leak()
  end_her_acting_earlier(tab)
  expect tab.texts(css(".deliveries .remarks li")).reversed()[..2] == [
    "Sealed Exhibit C was sent in error. Retrieved on Jan 7.",
    "Sealed Exhibit C and Exhibit D aren’t for this recipient.",
  ]
  edit_person(tab, "Glenn Okafor", "Last day of lawyer 1", "2026-12-30")
  expect tab.is_visible("Ready to certify.")
}

test "correcting the day that a copy was sent reopens a leak that it widens" {
  tab = open_retrieved_leak()
  tab.click(edit_the_leak)
  expect alerts(tab) == []
  tab.type("Sent on", "2026-12-31")
  expect alerts(tab) == [more_has_leaked]
  tab.click("Save")
  expect problems(tab)[0] == both_leaked

  tab.click("Mark retrieved from Priya Raman")
  tab.click("Save")
  expect problems(tab) == ["Glenn Okafor hasn’t been served"]
}

test "a correction that leaks no more keeps the retrieval, whatever was typed on the way" {
  tab = open_retrieved_leak()
  tab.click(edit_the_leak)
  for day in ["2026-12-31", "2026-12-30"] { tab.type("Sent on", day) }
  tab.click("Save")
  tab.click("Certificate")
  expect tab.texts(css(".disclosure")) == [
    "On December 30, 2026, sealed Exhibit C went in error to Priya Raman. That material was returned or destroyed on January 7, 2027.",
  ]
}

test "the wider leak can be marked retrieved in the form that corrects the day" {
  tab = open_retrieved_leak()
  tab.click(edit_the_leak)
  tab.type("Sent on", "2026-12-31")
  for day in ["", "2027-01-07"] { tab.type("Returned or destroyed on", day) }
  tab.click("Save")
  expect problems(tab) == ["Glenn Okafor hasn’t been served"]
}

test "a form that was already open doesn't close a leak that another tab has reopened" {
  tab = open_retrieved_leak()
  tab.click(edit_the_leak)
  end_her_acting_earlier(open_tab("/"))
  type_address(tab, "Courtroom 5")
  tab.click("Save")
  expect problems(tab)[0] == both_leaked and tab.is_visible("Courtroom 5")
}

test "a retrieval is only of what its form showed, if another tab finds more before it's saved" {
  tab = open_retrieved_leak()
  is_on_record = each(true, false)
  if not is_on_record {
    tab.click(edit_the_leak)
    tab.type("Returned or destroyed on", "")
    tab.click("Save")
  }

  tab.click(edit_the_leak)
  tab.type("Returned or destroyed on", "2027-01-08")
  end_her_acting_earlier(open_tab("/"))
  tab.click("Save")
  expect problems(tab)[0] == both_leaked and tab.count(css("dialog")) == 0
}

test "a retrieval is kept when an attachment that didn't leak is unticked" {
  tab = open_retrieved_leak()
  tab.click(edit_the_leak)
  tab.click("Exhibit D")
  tab.click("Save")
  expect problems(tab) == ["Glenn Okafor hasn’t been served"]
}

type Detour = recipient | method | day | leaked_exhibit | other_exhibit

// Changes one of the form's fields, and changes it back.
fn take_detour(tab: BrowserTab, detour: Detour) {
  match detour {
    :recipient => for name in ["Roy Dunmore", "Priya Raman"] { tab.type("Sent to", name) }
    :method => for method in ["Email", "Mail", "Hand"] { tab.click(method) }
    :day => for day in ["2026-12-31", "", "2026-12-28"] { tab.type("Sent on", day) }
    :leaked_exhibit => for _ in 0..2 { tab.click("Exhibit C") }
    :other_exhibit => for _ in 0..2 { tab.click("Exhibit D") }
  }
}

test "changing any field and changing it back leaves a delivery as it was" {
  set_time_limit(120s)
  tab = open_retrieved_leak()
  before = tab.stored(:unsent, "case")
  tab.click(edit_the_leak)
  take_detour(tab, each(Detour.all))
  tab.click("Save")
  expect tab.count(css("dialog")) == 0 and tab.stored(:unsent, "case") == before
}

// Retrieved material that would no longer count as leaked.

const old_road = "9 Old Road, Millbrook"
const edit_the_stray = "Edit the Jan 5 delivery to Daniel Voss"

// Voss's first copy strayed and was destroyed, so the filing cites the one that he was handed.
fn open_filed_stray() -> BrowserTab {
  tab = open_tab("/")
  send_copy(tab, "Hattie Lindqvist", "Mail", "2027-01-06")
  retrieve(tab, "Celia Park", "2027-01-07")
  send_copy(tab, "Daniel Voss", "Mail", "2027-01-05", address: old_road)
  retrieve(tab, old_road, "2027-01-06")
  send_copy(tab, "Daniel Voss", "Hand", "2027-01-20")
  tab.click("Certificate")
  sign(tab, "2027-01-20")
  tab
}

fn expect_filing_holds(tab: BrowserTab) {
  expect statuses(tab)[0] == "Filed" and deadlines(tab)[1] == "Glenn Okafor: Wed, Feb 3, 2027"
  expect remarks_on(tab, old_road) == [
    "Serves nobody.",
    "The Jan 5 copy to Daniel Voss had sealed Exhibit C, which was returned or destroyed.",
    "Sealed Exhibit C was sent in error. Retrieved on Jan 6.",
  ]
}

test "a destroyed copy doesn't serve when its recipient moves there, until its day is removed" {
  set_time_limit(120s)
  tab = open_filed_stray()
  edit_person(tab, "Daniel Voss", "Address", old_road)
  expect_filing_holds(tab)
  tab.reload()
  expect_filing_holds(tab)
  expect_filing_holds(open_elsewhere(tab))

  tab.click(edit_the_stray)
  tab.type("Returned or destroyed on", "")
  tab.click("Save")
  expect remarks_on(tab, old_road) == ["Serves Glenn Okafor."]
  expect statuses(tab)[0] == "To amend" and deadlines(tab)[1] == "Glenn Okafor: Fri, Jan 22, 2027"
}

test "a destroyed copy stays so when its form is saved again, or its day is typed again" {
  set_time_limit(120s)
  tab = open_filed_stray()
  edit_person(tab, "Daniel Voss", "Address", old_road)
  press(tab, [edit_the_stray, "Save"])
  expect_filing_holds(tab)

  tab.click(edit_the_stray)
  tab.press_in("Returned or destroyed on", "backspace")
  key_in(tab, "Returned or destroyed on", "01/06/2027")
  tab.click("Save")
  expect tab.count(css("dialog")) == 0
  expect_filing_holds(tab)
}

test "a destroyed copy that's corrected to the right address doesn't serve, and has to be checked" {
  set_time_limit(120s)
  tab = open_filed_stray()
  tab.click(edit_the_stray)
  type_address(tab, "17 Linden Row, Millbrook")
  expect alerts(tab)[0].starts_with("It was retrieved from someone else")
  tab.click("Save")
  expect problems(tab) == ["Sealed Exhibit C went to Daniel Voss"]
  expect deadlines(tab)[1] == "Glenn Okafor: Wed, Feb 3, 2027"
  expect tab.is_visible(
    "Sealed Exhibit C was marked retrieved on Jan 6, before this delivery was corrected."
  )

  retrieve(tab, "Daniel Voss", "2027-01-06")
  expect statuses(tab)[0] == "To amend" and deadlines(tab)[1] == "Glenn Okafor: Wed, Feb 3, 2027"
}

test "a party that's cleared after its copy was retrieved is sent another, and the leak is disclosed" {
  set_time_limit(120s)
  tab = open_tab("/")
  file_the_motion(tab)
  expect deadlines(tab)[2] == "Brightline Refrigeration: Fri, Jan 22, 2027"
  tab.click("Edit paper")
  pick(tab, "Cleared to see attachment 1", "Brightline Refrigeration")
  tab.click("Save")
  expect problems(tab) == ["Brightline Refrigeration hasn’t been served"]
  expect tab.is_visible("This paper’s filing no longer holds.")
  expect tab.texts(css(".errand strong, .errand p"))
    == ["Celia Park", "For Brightline Refrigeration, by hand, courier or mail. Enclose Exhibit C."]

  send_copy(tab, "Celia Park", "Hand", "2027-01-11")
  expect deadlines(tab)[2] == "Brightline Refrigeration: Mon, Jan 25, 2027"
  tab.click("First Amended Certificate of Service")
  expect tab.texts(css(".certificate ol li"))[2]
    == "Brightline Refrigeration, Third-party defendant. Served through counsel, Celia Park of Park & Yoon, by hand on January 11, 2027, at 905 Union Avenue, Millbrook. The copy included sealed Exhibit C. Reply due Monday, January 25, 2027."
  expect tab.texts(css(".disclosure")) == [
    "On January 5, 2027, sealed Exhibit C went in error to Celia Park. That material was returned or destroyed on January 7, 2027.",
  ]
}

test "two attachments are retrieved together, and then don't serve a party that's cleared for them" {
  set_time_limit(120s)
  (tab, parks_office) = (open_tab("/"), "905 Union Avenue, Millbrook")
  edit_by(tab, ["Edit paper", "Add a sealed attachment"], "Name of attachment 2", "Exhibit D")
  press(tab, [edit_parks_copy, "Exhibit D", "Save"])
  retrieve(tab, "Celia Park", "2027-01-07")
  expect remarks_on(tab, parks_office) == [
    "Serves Brightline Refrigeration.",
    "Sealed Exhibit C and Exhibit D aren’t for this recipient. Retrieved on Jan 7.",
  ]
  expect deadlines(tab)[2] == "Brightline Refrigeration: Fri, Jan 22, 2027"

  tab.click("Edit paper")
  for number in 1..=2 {
    pick(tab, "Cleared to see attachment {number}", "Brightline Refrigeration")
  }

  tab.click("Save")
  why = "The Jan 5 copy to Celia Park had sealed Exhibit C and Exhibit D, which were returned or destroyed."
  expect problems(tab)[1] == "Brightline Refrigeration hasn’t been served"
  expect tab.texts(css(".problem p"))[1] == why
  expect remarks_on(tab, parks_office) == [
    "Serves nobody.",
    why,
    "Sealed Exhibit C and Exhibit D were sent in error. Retrieved on Jan 7.",
  ]
}

test "a stray email stays retrieved when a consent comes to give its address" {
  set_time_limit(120s)
  (tab, mistyped) = (open_tab("/"), "dan@voslaw.example")
  send_copy(tab, "Daniel Voss", "Email", "2027-01-05", address: mistyped)
  retrieve(tab, mistyped, "2027-01-06")
  file_the_motion(tab)
  expect read_certificate(tab, "Filed certificate").contains(
    "On January 5, 2027, sealed Exhibit C went in error to {mistyped}. That material was returned or destroyed on January 6, 2027."
  )

  edit_person(tab, "Daniel Voss", "Email of consent 1", mistyped)
  expect statuses(tab)[0] == "Filed"
  expect remarks_on(tab, mistyped).last()
    == "Sealed Exhibit C was sent in error. Retrieved on Jan 6."
}

// Confirming the address of a copy that has been retrieved.

test "a retrieved copy stays so when its recipient moves, and it's confirmed" {
  tab = open_tab("/")
  fix_the_motion(tab)
  edit_person(tab, "Celia Park", "Address", "1 New Street, Millbrook")
  expect problems(tab) == ["Brightline Refrigeration hasn’t been served"]
  toggle_confirmation(tab, "Jan 5", "Celia Park")
  expect tab.is_visible("Ready to certify.")

  // Without the confirmation it went to someone else, who hasn't been said to have returned it.
  toggle_confirmation(tab, "Jan 5", "Celia Park")
  expect problems(tab)[0] == "Sealed Exhibit C went to 905 Union Avenue, Millbrook"
}

test "a stray copy that's confirmed, and then isn't, stays retrieved and serves nobody" {
  tab = open_tab("/")
  send_copy(tab, "Daniel Voss", "Mail", "2027-01-06", address: old_road)
  retrieve(tab, old_road, "2027-01-07")
  for _ in 0..2 {
    toggle_confirmation(tab, "Jan 6", "Daniel Voss")
    expect problems(tab) == [
      "Sealed Exhibit C went to Celia Park",
      "Glenn Okafor hasn’t been served",
      "Hattie Lindqvist hasn’t been served",
    ]
  }
}

test "confirming a retrieved stray copy names its reader, if that's someone who isn't cleared" {
  tab = open_tab("/")
  edit_person(tab, "Celia Park", "Address", "1 New Street, Millbrook")
  retrieve(tab, "905 Union Avenue, Millbrook", "2027-01-07")
  toggle_confirmation(tab, "Jan 5", "Celia Park")
  for name in ["Daniel Voss", "Hattie Lindqvist"] { send_copy(tab, name, "Hand", "2027-01-06") }

  tab.click("Certificate")
  expect tab.has_text(css(".disclosure"), "went in error to Celia Park.")
}

// Correcting a retrieval that a filing discloses.

fn parks_leak(retrieved_on: Str) -> Text {
  "Exhibit C went to Celia Park on January 5, 2027, and that was returned or destroyed on {retrieved_on}, 2027"
}

test "a later day of retrieval is one difference, and the amendment can't be signed before it" {
  set_time_limit(120s)
  tab = open_tab("/")
  file_the_motion(tab)
  edit_by(tab, [edit_parks_copy], "Returned or destroyed on", "2027-01-08")
  expect statuses(tab)[0] == "To amend"
  expect differences(tab)
    == ["Sealed material sent in error", parks_leak("January 7"), parks_leak("January 8")]

  tab.click("First Amended Certificate of Service")
  sign(tab, "2027-01-07")
  expect statuses(tab)[0] == "To amend"
    and alerts(tab) == [
      "It can’t be signed before Jan 8, 2027, the day of this paper’s latest delivery, retrieval, undelivered copy or filing.",
    ]
}

test "unticking an attachment ends its retrieval, so ticking it again reopens the leak" {
  set_time_limit(120s)
  tab = open_tab("/")
  file_the_motion(tab)
  press(tab, [edit_parks_copy, "Exhibit C", "Save"])
  expect statuses(tab)[0] == "To amend"
  expect differences(tab)
    == ["Sealed material sent in error", parks_leak("January 7"), "Not disclosed"]

  press(tab, [edit_parks_copy, "Exhibit C"])
  expect alerts(tab) == [more_has_leaked]
  tab.click("Save")
  expect problems(tab) == ["Sealed Exhibit C went to Celia Park"]
  retrieve(tab, "Celia Park", "2027-01-07")
  expect statuses(tab)[0] == "Filed"
}
