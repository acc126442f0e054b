// Steps and questions that the page tests share. Their clock starts on Monday, March 1, 2027.
import json
import test_tabs { BrowserTab, css, open_tab, role }
import ./rules/case_file { Case }
import ./rules/dates { date }
import ./rules/extension { ReplyId }
import ./rules/paper { PaperId }
import ./rules/roster { PartyId }
import ./sample

// What the page shows.

pub const overtaken = "What this form edits has been changed or deleted, in another tab or by Undo, so nothing was saved. Cancel, and open it again."
pub const lapsed = "This paper’s filing no longer holds."

pub fn statuses(tab: BrowserTab) -> List<Text> { tab.texts(css(".docket .status")) }

pub fn problems(tab: BrowserTab) -> List<Text> { tab.texts(css(".problem strong")) }

pub fn alerts(tab: BrowserTab) -> List<Text> { tab.texts(css("dialog [role=alert]")) }

// Each entitled party, with its deadline or the reason that it has none.
pub fn deadlines(tab: BrowserTab) -> List<Text> {
  dues = tab.texts(css(".standing .due strong"))
  var rows = List<Text>()
  for at, name in tab.texts(css(".standing .who strong")) { rows.push("{name}: {dues[at]}") }
  rows
}

// What the table says of the delivery that went to this address.
pub fn remarks_on(tab: BrowserTab, address: Str) -> List<Text> {
  row = tab.texts(css(".deliveries tbody tr")).find_where(it => it.contains(address))
    else panic("nothing went to {address}")
  tab.texts(css(".deliveries tbody tr:nth-child({row + 1} of tr:has(.remarks)) .remarks li"))
}

// The subject of each difference from the latest filing, and then its old and new sides.
pub fn differences(tab: BrowserTab) -> List<Text> { tab.texts(css(".differences tbody td")) }

// Steps in any form.

pub fn press(tab: BrowserTab, targets: [Text]) {
  for target in targets { tab.click(target) }
}

// Opens a form by these presses, changes one field, and saves it.
pub fn edit_by(tab: BrowserTab, presses: [Text], field: Str, entry: Str) {
  press(tab, presses)
  tab.type(field, entry)
  tab.click("Save")
}

pub fn pick(tab: BrowserTab, field: Str, name: Str) {
  tab.type(field, name)
  tab.click(role(:option, name))
}

// Presses a key for each character, from the start of the field. Unlike `type`, it can leave a date
// field with a day that's impossible or half typed.
pub fn key_in(tab: BrowserTab, field: Str, entry: Str) {
  tab.focus(field)
  for _ in 0..2 { tab.press("left") }
  for key in entry.replace("/", "").chars { tab.press("{key}") }
}

// People and papers.

// Changes one field of a party or a lawyer, and goes back to Papers.
pub fn edit_person(tab: BrowserTab, name: Str, field: Str, entry: Str) {
  edit_by(tab, ["People", "Edit {name}"], field, entry)
  tab.click("Papers")
}

pub fn open_paper(tab: BrowserTab, title: Str) { tab.click(css(".docket strong", text: title)) }

pub fn set_kind(tab: BrowserTab, kind: Str) { edit_by(tab, ["Edit paper"], "Kind", kind) }

pub fn start_extension(tab: BrowserTab, name: Str, day: Str) {
  is_new = tab.count("Add extension for {name}") == 1
  tab.click("{if is_new { "Add" } else { "Edit" }} extension for {name}")
  tab.type("Extended to", day)
}

pub fn extend(tab: BrowserTab, name: Str, day: Str) {
  start_extension(tab, name, day)
  tab.click("Save")
}

// Deliveries.

// Its label grows when the address isn't the one on record.
pub fn type_address(tab: BrowserTab, address: Str) { tab.type(css("input:not([type])"), address) }

// Fills in the copy that the page advises sending, and leaves its form open.
pub fn start_copy(tab: BrowserTab, name: Str, method: Str, day: Str, address: Str? = none) {
  tab.click("Record delivery to {name}")
  tab.type("Sent on", day)
  tab.click(method)
  if address is some(it) { type_address(tab, it) }
}

pub fn send_copy(tab: BrowserTab, name: Str, method: Str, day: Str, address: Str? = none) {
  start_copy(tab, name, method, day, address)
  tab.click("Save")
}

pub fn retrieve(tab: BrowserTab, reader: Str, day: Str) {
  edit_by(tab, ["Mark retrieved from {reader}"], "Returned or destroyed on", day)
}

// `delivery` is as in "Jan 5 delivery to Celia Park".
pub fn mark_undelivered(tab: BrowserTab, delivery: Str, day: Str) {
  edit_by(tab, ["Edit the {delivery}", "Came back undelivered"], "Came back on", day)
}

// Ticks or unticks the confirmation of a delivery's address. `day` is as in "Jan 5".
pub fn toggle_confirmation(tab: BrowserTab, day: Str, name: Str) {
  tick = "I confirm that this address is {name}’s"
  press(tab, ["Edit the {day} delivery to {name}", tick, "Save"])
}

// Puts the sample's newest paper right, by the steps of the example in README.md.
pub fn fix_the_motion(tab: BrowserTab) {
  send_copy(tab, "Daniel Voss", "Courier", "2027-01-06")
  send_copy(tab, "Hattie Lindqvist", "Mail", "2027-01-06")
  retrieve(tab, "Celia Park", "2027-01-07")
}

// Certificates.

// Marks the open certificate as filed.
pub fn sign(tab: BrowserTab, day: Str) {
  tab.type("Signed on", day)
  tab.click("Mark as filed")
}

pub fn file_the_motion(tab: BrowserTab) {
  fix_the_motion(tab)
  tab.click("Certificate")
  sign(tab, "2027-01-07")
}

// Opens a certificate by this button, and gives its text.
pub fn read_certificate(tab: BrowserTab, button: Str) -> Text {
  tab.set_clipboard("")
  press(tab, [button, "Copy text", "Close"])
  tab.copied() else ""
}

// Storage and files.

// Stores a case as another tab would. Unless it `is_heard`, this tab goes on showing its own.
pub fn plant(tab: BrowserTab, case: Case, is_heard: Bool = true) {
  tab.store(:unsent, "case", json.encode(case), is_heard: is_heard)
}

pub fn saved(tab: BrowserTab) -> Case {
  case_file.read_case(tab.stored(:unsent, "case") else "") else panic("a case is stored")
}

// Opens the sample, with this day on record as agreed for Tidewater's reply to the motion.
pub fn open_extended(day: Str) -> BrowserTab {
  tidewater = ReplyId { paper: PaperId(3), party: PartyId(2) }
  tab = open_tab("/")
  plant(tab, sample.sample_case().changed(:put_extension(tidewater, date(day))))
  tab
}

// Offers a file to Open a case.
pub fn drop_file(tab: BrowserTab, contents: [u8]) {
  press(tab, ["Case", "Open a case…"])
  tab.add_file("case.json", "application/json", contents)
  tab.drop_files(css(".drop-zone"), ["case.json"])
}

// Saves this tab's case to a file, and opens that in another browser.
pub fn open_elsewhere(tab: BrowserTab) -> BrowserTab {
  press(tab, ["Case", "Save to a file"])
  other = open_tab("/", browser: "laptop")
  drop_file(other, tab.downloads().last()?.body else panic("a file was saved"))
  other
}

// Reloads the page, and says whether it asked first.
pub fn asks_before_reload(tab: BrowserTab) -> Bool {
  earlier = tab.browser_messages().count(it => it == "Leave site?")
  tab.reload()
  tab.browser_messages().count(it => it == "Leave site?") > earlier
}
