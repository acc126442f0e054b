// The ways in which sealed material can leak.
import test_tabs { css, open_tab }
import ../pages {
  deadlines, edit_person, fix_the_motion, pick, problems, retrieve, send_copy, start_copy,
  toggle_confirmation, type_address,
}

with test_tabs

// To a recipient who isn't cleared.

test "a sealed attachment that's ticked for the wrong person is recorded as a leak" {
  tab = open_tab("/")
  tab.click("Record delivery to Hattie Lindqvist")
  tab.click("Exhibit C")
  tab.click("Save")
  expect problems(tab)[1] == "Sealed Exhibit C went to Hattie Lindqvist"
}

const last_day = "Last day of its time in the case"
const had_left = "had left the case on Jan 3, 2027, before the paper’s date, so that clearance counts for nothing. Get it back or have it destroyed. The certificate will disclose it."

test "a clearance counts only if the party was still in the case on the paper's date" {
  tab = open_tab("/")
  tab.click("Edit paper")
  pick(tab, "Cleared to see attachment 1", "Roy Dunmore")
  tab.click("Save")
  tab.click("Record a delivery")
  tab.type("Sent to", "Roy Dunmore")
  tab.type("Sent on", "2027-01-06")
  tab.click("Exhibit C")
  tab.click("Save")
  expect problems(tab)[1] == "Sealed Exhibit C went to Roy Dunmore"

  edit_person(tab, "Roy Dunmore", last_day, "2027-01-04")
  expect not problems(tab).any(problem => problem.contains("Dunmore"))
  expect deadlines(tab)[2] == "Roy Dunmore: Mon, Jan 25, 2027"

  edit_person(tab, "Roy Dunmore", last_day, "2027-01-03")
  expect problems(tab)[1] == "Sealed Exhibit C went to Roy Dunmore"
  expect tab.texts(css(".problem p"))[1] == "Roy Dunmore {had_left}"
}

test "a copy leaks to a lawyer whose only cleared client had left" {
  tab = open_tab("/")
  edit_person(tab, "Tidewater Cold Storage", last_day, "2027-01-03")
  expect problems(tab)[0] == "Sealed Exhibit C went to Priya Raman"
  expect tab.texts(css(".problem p"))[0]
    == "On Jan 4 that lawyer acted for nobody who is cleared to see it. Tidewater Cold Storage {had_left}"
}

// To an address that isn't known to be the recipient's.

test "sealed material that's emailed to a mistyped address is a leak, which is disclosed" {
  tab = open_tab("/")
  tab.click("Record delivery to Daniel Voss")
  tab.click("Email")
  tab.type("Address", "dan@voslaw.example")
  expect not tab.is_visible("I confirm that this address is Daniel Voss’s")
  tab.click("Save")
  fix_the_motion(tab)
  expect problems(tab) == ["Sealed Exhibit C went to dan@voslaw.example"]
  expect tab.texts(css(".problem p"))[0]
    .starts_with("That isn’t an address that Daniel Voss has given.")
  expect tab.is_visible("Sealed Exhibit C isn’t for this address.")

  tab.click("Mark retrieved from dan@voslaw.example")
  tab.click("Save")
  tab.click("Certificate")
  expect tab.texts(css(".disclosure"))[1]
    == "On March 1, 2027, sealed Exhibit C went in error to dan@voslaw.example. That material was returned or destroyed on March 1, 2027."
}

const confirm_voss = "I confirm that this address is Daniel Voss’s"
const edit_voss = "Edit the Jan 6 delivery to Daniel Voss"
const suite = "17 Linden Row, Suite 2, Millbrook"

test "a sealed copy that's mailed to someone else's home serves nobody, and is disclosed" {
  tab = open_tab("/")
  send_copy(tab, "Daniel Voss", "Mail", "2027-01-06", address: "3 Cider Mill Lane, Eastbank")
  expect deadlines(tab)[1] == "Glenn Okafor: Not served"
  expect problems(tab)[1] == "Sealed Exhibit C went to 3 Cider Mill Lane, Eastbank"
  expect tab.texts(css(".problem p"))[1]
    == "That isn’t Daniel Voss’s address on record. If it’s theirs, you can edit the delivery and confirm the address. If not, get it back or have it destroyed. The certificate will disclose it."

  retrieve(tab, "3 Cider Mill Lane, Eastbank", "2027-01-07")
  send_copy(tab, "Daniel Voss", "Hand", "2027-01-08")
  expect deadlines(tab)[1] == "Glenn Okafor: Fri, Jan 22, 2027"

  send_copy(tab, "Hattie Lindqvist", "Mail", "2027-01-06")
  retrieve(tab, "Celia Park", "2027-01-08")
  tab.click("Certificate")
  expect tab.texts(css(".disclosure")) == [
    "On January 5, 2027, sealed Exhibit C went in error to Celia Park. That material was returned or destroyed on January 8, 2027.",
    "On January 6, 2027, sealed Exhibit C went in error to 3 Cider Mill Lane, Eastbank. That material was returned or destroyed on January 7, 2027.",
  ]
}

test "a confirmed address counts and is saved, until the address is edited" {
  tab = open_tab("/")
  start_copy(tab, "Daniel Voss", "Courier", "2027-01-06", address: suite)
  expect not tab.is_checked(confirm_voss)
  tab.click(confirm_voss)
  tab.click("Save")
  tab.reload()
  expect problems(tab)
    == ["Sealed Exhibit C went to Celia Park", "Hattie Lindqvist hasn’t been served"]
  expect deadlines(tab)[1] == "Glenn Okafor: Thu, Jan 21, 2027"
  expect tab.count(css(".deliveries small", text: "Address confirmed")) == 1

  tab.click(edit_voss)
  expect tab.is_checked(confirm_voss)
  type_address(tab, "71 Linden Row, Millbrook")
  expect not tab.is_checked(confirm_voss)
  tab.click("Save")
  expect not tab.is_visible("Address confirmed")
  expect problems(tab)[1] == "Sealed Exhibit C went to 71 Linden Row, Millbrook"
  expect deadlines(tab)[1] == "Glenn Okafor: Not served"

  // The confirmation went with the address, so going back doesn't tick it.
  tab.click(edit_voss)
  type_address(tab, suite)
  expect not tab.is_checked(confirm_voss)
}

test "a confirmation isn't carried over to another recipient at the same address" {
  tab = open_tab("/")
  start_copy(tab, "Daniel Voss", "Mail", "2027-01-06", address: suite)
  tab.click(confirm_voss)
  tab.type("Sent to", "Priya Raman")
  type_address(tab, suite)
  expect not tab.is_checked("I confirm that this address is Priya Raman’s")
  tab.click("Save")
  expect problems(tab)[1] == "Sealed Exhibit C went to {suite}"
}

test "a copy that's handed over, or has nothing sealed, needs no confirming" {
  tab = open_tab("/")
  for (name, method, address) in [
    ("Daniel Voss", "Hand", "Courtroom 4"),
    ("Hattie Lindqvist", "Mail", "PO Box 12, Eastbank"),
  ] {
    start_copy(tab, name, method, "2027-01-06", address: address)
    expect not tab.is_visible("I confirm that this address is {name}’s")
    tab.click("Save")
  }

  expect problems(tab) == ["Sealed Exhibit C went to Celia Park"]
  expect deadlines(tab)[1] == "Glenn Okafor: Wed, Jan 20, 2027"
  expect deadlines(tab)[3] == "Hattie Lindqvist: Mon, Jan 25, 2027"
}

test "a copy to an old address needs confirming, and then leaks to a recipient who isn't cleared" {
  tab = open_tab("/")
  edit_person(tab, "Celia Park", "Address", "1 New Street, Millbrook")
  expect deadlines(tab)[2] == "Brightline Refrigeration: Not served"
  expect problems(tab)[0] == "Sealed Exhibit C went to 905 Union Avenue, Millbrook"

  toggle_confirmation(tab, "Jan 5", "Celia Park")
  expect deadlines(tab)[2] == "Brightline Refrigeration: Fri, Jan 22, 2027"
  expect problems(tab)[0] == "Sealed Exhibit C went to Celia Park"
}
