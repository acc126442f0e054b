// Sealed material that's sent by mail or courier to an address that isn't on record.
import test_tabs { BrowserTab, css, open_tab }
import ../pages {
  deadlines, edit_person, fix_the_motion, problems, retrieve, send_copy, start_copy, type_address,
}

with test_tabs

const confirm_voss = "I confirm that this address is Daniel Voss’s"
const confirm_park = "I confirm that this address is Celia Park’s"
const edit_voss = "Edit the Jan 6 delivery to Daniel Voss"
const edit_park = "Edit the Jan 5 delivery to Celia Park"
const suite = "17 Linden Row, Suite 2, Millbrook"

fn move_park(tab: BrowserTab) {
  edit_person(tab, "Celia Park", "Address", "1 New Street, Millbrook")
}

test "a sealed copy that's mailed to someone else's home serves nobody, and is disclosed" {
  tab = open_tab("/")
  send_copy(tab, "Daniel Voss", "Mail", "2027-01-06", address: "3 Cider Mill Lane, Eastbank")
  expect deadlines(tab)[1] == "Glenn Okafor: Not served"
  expect problems(tab)[1] == "Sealed Exhibit C went to 3 Cider Mill Lane, Eastbank"
  expect tab.texts(css(".problem p"))[1]
    == "That isn’t Daniel Voss’s address on record. If it’s theirs, you can edit the delivery and confirm the address. If not, get it back or have it destroyed. The certificate will disclose it."

  retrieve(tab, "3 Cider Mill Lane, Eastbank", "2027-01-07")
  send_copy(tab, "Daniel Voss", "Hand", "2027-01-08")
  expect deadlines(tab)[1] == "Glenn Okafor: Fri, Jan 22, 2027"

  send_copy(tab, "Hattie Lindqvist", "Mail", "2027-01-06")
  retrieve(tab, "Celia Park", "2027-01-08")
  tab.click("Certificate")
  expect tab.texts(css(".disclosure")) == [
    "On January 5, 2027, sealed Exhibit C went in error to Celia Park. That material was returned or destroyed on January 8, 2027.",
    "On January 6, 2027, sealed Exhibit C went in error to 3 Cider Mill Lane, Eastbank. That material was returned or destroyed on January 7, 2027.",
  ]
}

test "a confirmed address counts and is saved, until the address is edited" {
  tab = open_tab("/")
  start_copy(tab, "Daniel Voss", "Courier", "2027-01-06", address: suite)
  expect not tab.is_checked(confirm_voss)
  tab.click(confirm_voss)
  tab.click("Save")
  tab.reload()
  expect problems(tab)
    == ["Sealed Exhibit C went to Celia Park", "Hattie Lindqvist hasn’t been served"]
  expect deadlines(tab)[1] == "Glenn Okafor: Thu, Jan 21, 2027"
  expect tab.count(css(".deliveries small", text: "Address confirmed")) == 1

  tab.click(edit_voss)
  expect tab.is_checked(confirm_voss)
  type_address(tab, "71 Linden Row, Millbrook")
  expect not tab.is_checked(confirm_voss)
  tab.click("Save")
  expect not tab.is_visible("Address confirmed")
  expect problems(tab)[1] == "Sealed Exhibit C went to 71 Linden Row, Millbrook"
  expect deadlines(tab)[1] == "Glenn Okafor: Not served"

  // The confirmation went with the address, so going back doesn't tick it.
  tab.click(edit_voss)
  type_address(tab, suite)
  expect not tab.is_checked(confirm_voss)
}

test "a confirmation isn't carried over to another recipient at the same address" {
  tab = open_tab("/")
  start_copy(tab, "Daniel Voss", "Mail", "2027-01-06", address: suite)
  tab.click(confirm_voss)
  tab.type("Sent to", "Priya Raman")
  type_address(tab, suite)
  expect not tab.is_checked("I confirm that this address is Priya Raman’s")
  tab.click("Save")
  expect problems(tab)[1] == "Sealed Exhibit C went to {suite}"
}

test "a copy that's handed over, or has nothing sealed, needs no confirming" {
  tab = open_tab("/")
  for (name, method, address) in [
    ("Daniel Voss", "Hand", "Courtroom 4"),
    ("Hattie Lindqvist", "Mail", "PO Box 12, Eastbank"),
  ] {
    start_copy(tab, name, method, "2027-01-06", address: address)
    expect not tab.is_visible("I confirm that this address is {name}’s")
    tab.click("Save")
  }

  expect problems(tab) == ["Sealed Exhibit C went to Celia Park"]
  expect deadlines(tab)[1] == "Glenn Okafor: Wed, Jan 20, 2027"
  expect deadlines(tab)[3] == "Hattie Lindqvist: Mon, Jan 25, 2027"
}

test "a copy to an old address needs confirming, and then leaks to a recipient who isn't cleared" {
  tab = open_tab("/")
  move_park(tab)
  expect deadlines(tab)[2] == "Brightline Refrigeration: Not served"
  expect problems(tab)[0] == "Sealed Exhibit C went to 905 Union Avenue, Millbrook"

  tab.click(edit_park)
  tab.click(confirm_park)
  tab.click("Save")
  expect deadlines(tab)[2] == "Brightline Refrigeration: Fri, Jan 22, 2027"
  expect problems(tab)[0] == "Sealed Exhibit C went to Celia Park"
}

test "a copy that has come back stays retrieved when its recipient moves, and it's confirmed" {
  tab = open_tab("/")
  fix_the_motion(tab)
  move_park(tab)
  expect problems(tab) == ["Brightline Refrigeration hasn’t been served"]
  tab.click(edit_park)
  tab.click(confirm_park)
  tab.click("Save")
  expect tab.is_visible("Ready to certify.")

  // Without the confirmation it went to someone else, who hasn't been said to have returned it.
  tab.click(edit_park)
  tab.click(confirm_park)
  tab.click("Save")
  expect problems(tab)[0] == "Sealed Exhibit C went to 905 Union Avenue, Millbrook"
}

test "a stray copy that's confirmed, and then isn't, stays retrieved and serves nobody" {
  tab = open_tab("/")
  send_copy(tab, "Daniel Voss", "Mail", "2027-01-06", address: suite)
  retrieve(tab, suite, "2027-01-07")
  for _ in 0..2 {
    tab.click(edit_voss)
    tab.click(confirm_voss)
    tab.click("Save")
    expect problems(tab) == [
      "Sealed Exhibit C went to Celia Park",
      "Glenn Okafor hasn’t been served",
      "Hattie Lindqvist hasn’t been served",
    ]
  }
}

test "confirming a retrieved stray copy names its reader, if that's someone who isn't cleared" {
  tab = open_tab("/")
  move_park(tab)
  retrieve(tab, "905 Union Avenue, Millbrook", "2027-01-07")
  tab.click(edit_park)
  tab.click(confirm_park)
  tab.click("Save")
  for name in ["Daniel Voss", "Hattie Lindqvist"] { send_copy(tab, name, "Hand", "2027-01-06") }

  tab.click("Certificate")
  expect tab.has_text(css(".disclosure"), "went in error to Celia Park.")
}
