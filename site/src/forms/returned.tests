// Material that has been returned or destroyed, once it would no longer count as leaked.
import test_tabs { BrowserTab, css, open_tab }
import ../pages {
  alerts, deadlines, edit_person, file_the_motion, key_in, open_elsewhere, pick, press, problems,
  retrieve, send_copy, sign, statuses, type_address,
}

with test_tabs

const old_road = "9 Old Road, Millbrook"
const edit_the_stray = "Edit the Jan 5 delivery to Daniel Voss"

// What the table says of the delivery that went to this address.
fn remarks_on(tab: BrowserTab, address: Str) -> List<Text> {
  row = tab.texts(css(".deliveries tbody tr")).find_where(it => it.contains(address))
    else panic("nothing went to {address}")
  tab.texts(css(".deliveries tbody tr:nth-child({row + 1} of tr:has(.remarks)) .remarks li"))
}

// Voss's first copy strayed and was destroyed, so the filing cites the one that he was handed.
fn open_filed_stray() -> BrowserTab {
  tab = open_tab("/")
  send_copy(tab, "Hattie Lindqvist", "Mail", "2027-01-06")
  retrieve(tab, "Celia Park", "2027-01-07")
  send_copy(tab, "Daniel Voss", "Mail", "2027-01-05", address: old_road)
  retrieve(tab, old_road, "2027-01-06")
  send_copy(tab, "Daniel Voss", "Hand", "2027-01-20")
  tab.click("Certificate")
  sign(tab, "2027-01-20")
  tab
}

fn expect_filing_holds(tab: BrowserTab) {
  expect statuses(tab)[0] == "Filed" and deadlines(tab)[1] == "Glenn Okafor: Wed, Feb 3, 2027"
  expect remarks_on(tab, old_road) == [
    "Serves nobody.",
    "The Jan 5 copy to Daniel Voss had sealed Exhibit C, which was returned or destroyed.",
    "Sealed Exhibit C was sent in error. Retrieved on Jan 6.",
  ]
}

test "a destroyed copy doesn't serve when its recipient moves there, until its day is removed" {
  set_time_limit(120s)
  tab = open_filed_stray()
  edit_person(tab, "Daniel Voss", "Address", old_road)
  expect_filing_holds(tab)
  tab.reload()
  expect_filing_holds(tab)
  expect_filing_holds(open_elsewhere(tab))

  tab.click(edit_the_stray)
  tab.type("Returned or destroyed on", "")
  tab.click("Save")
  expect remarks_on(tab, old_road) == ["Serves Glenn Okafor."]
  expect statuses(tab)[0] == "To amend" and deadlines(tab)[1] == "Glenn Okafor: Fri, Jan 22, 2027"
}

test "a destroyed copy stays so when its form is saved again, or its day is typed again" {
  set_time_limit(120s)
  tab = open_filed_stray()
  edit_person(tab, "Daniel Voss", "Address", old_road)
  press(tab, [edit_the_stray, "Save"])
  expect_filing_holds(tab)

  tab.click(edit_the_stray)
  tab.press_in("Returned or destroyed on", "backspace")
  key_in(tab, "Returned or destroyed on", "01/06/2027")
  tab.click("Save")
  expect tab.count(css("dialog")) == 0
  expect_filing_holds(tab)
}

test "a destroyed copy that's corrected to the right address doesn't serve, and has to be checked" {
  set_time_limit(120s)
  tab = open_filed_stray()
  tab.click(edit_the_stray)
  type_address(tab, "17 Linden Row, Millbrook")
  expect alerts(tab)[0].starts_with("It was retrieved from someone else")
  tab.click("Save")
  expect problems(tab) == ["Sealed Exhibit C went to Daniel Voss"]
  expect deadlines(tab)[1] == "Glenn Okafor: Wed, Feb 3, 2027"
  expect tab.is_visible(
    "Sealed Exhibit C was marked retrieved on Jan 6, before this delivery was corrected."
  )

  retrieve(tab, "Daniel Voss", "2027-01-06")
  expect statuses(tab)[0] == "To amend" and deadlines(tab)[1] == "Glenn Okafor: Wed, Feb 3, 2027"
}

test "a party that's cleared after its copy came back is sent another, and the leak is disclosed" {
  set_time_limit(120s)
  tab = open_tab("/")
  file_the_motion(tab)
  expect deadlines(tab)[2] == "Brightline Refrigeration: Fri, Jan 22, 2027"
  tab.click("Edit paper")
  pick(tab, "Cleared to see attachment 1", "Brightline Refrigeration")
  tab.click("Save")
  expect problems(tab) == ["Brightline Refrigeration hasn’t been served"]
  expect tab.is_visible("This paper’s filing no longer holds.")
  expect tab.texts(css(".errand strong, .errand p"))
    == ["Celia Park", "For Brightline Refrigeration, by hand, courier or mail. Enclose Exhibit C."]

  send_copy(tab, "Celia Park", "Hand", "2027-01-11")
  expect deadlines(tab)[2] == "Brightline Refrigeration: Mon, Jan 25, 2027"
  tab.click("First Amended Certificate of Service")
  expect tab.texts(css(".certificate ol li"))[2]
    == "Brightline Refrigeration, Third-party defendant. Served through counsel, Celia Park of Park & Yoon, by hand on January 11, 2027, at 905 Union Avenue, Millbrook. The copy included sealed Exhibit C. Reply due Monday, January 25, 2027."
  expect tab.texts(css(".disclosure")) == [
    "On January 5, 2027, sealed Exhibit C went in error to Celia Park. That material was returned or destroyed on January 7, 2027.",
  ]
}
