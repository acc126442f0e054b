// Steps and questions that the page tests share. Their clock starts on Monday, March 1, 2027.
import json
import test_tabs { BrowserTab, css, open_tab, role }
import ./rules/dates { date }
import ./rules/extension { ReplyId }
import ./rules/paper { PaperId }
import ./rules/roster { PartyId }
import ./sample

pub const overtaken = "What this form edits has been changed or deleted, in another tab or by Undo, so nothing was saved. Cancel, and open it again."

pub fn open_paper(tab: BrowserTab, title: Str) { tab.click(css(".docket strong", text: title)) }

// Each entitled party, with its deadline or the reason that it has none.
pub fn deadlines(tab: BrowserTab) -> List<Text> {
  dues = tab.texts(css(".standing .due strong"))
  var rows = List<Text>()
  for at, name in tab.texts(css(".standing .who strong")) { rows.push("{name}: {dues[at]}") }
  rows
}

pub fn problems(tab: BrowserTab) -> List<Text> { tab.texts(css(".problem strong")) }

pub fn alerts(tab: BrowserTab) -> List<Text> { tab.texts(css("dialog [role=alert]")) }

// Puts the sample's newest paper right, with copies sent on January 6.
pub fn fix_the_motion(tab: BrowserTab) {
  for (name, method) in [("Daniel Voss", "Courier"), ("Hattie Lindqvist", "Mail")] {
    tab.click("Record delivery to {name}")
    tab.type("Sent on", "2027-01-06")
    tab.click(method)
    tab.click("Save")
  }

  tab.click("Mark retrieved from Celia Park")
  tab.type("Returned or destroyed on", "2027-01-07")
  tab.click("Save")
}

pub fn pick(tab: BrowserTab, field: Str, name: Str) {
  tab.type(field, name)
  tab.click(role(:option, name))
}

// Presses a key for each character, from the start of the field. Unlike `type`, it can leave a date
// field with a day that's impossible or half typed.
pub fn key_in(tab: BrowserTab, field: Str, entry: Str) {
  tab.focus(field)
  for _ in 0..2 { tab.press("left") }
  for key in entry.replace("/", "").chars { tab.press("{key}") }
}

// Reloads the page, and says whether it asked first.
pub fn asks_before_reload(tab: BrowserTab) -> Bool {
  earlier = tab.browser_messages().count(it => it == "Leave site?")
  tab.reload()
  tab.browser_messages().count(it => it == "Leave site?") > earlier
}

// Its label grows when the address isn't the one on record.
pub fn type_address(tab: BrowserTab, address: Str) { tab.type(css("input:not([type])"), address) }

// Fills in the copy that the page advises sending, and leaves its form open.
pub fn start_copy(tab: BrowserTab, name: Str, method: Str, day: Str, address: Str? = none) {
  tab.click("Record delivery to {name}")
  tab.type("Sent on", day)
  tab.click(method)
  if address is some(it) { type_address(tab, it) }
}

pub fn retrieve(tab: BrowserTab, holder: Str, day: Str) {
  tab.click("Mark retrieved from {holder}")
  tab.type("Returned or destroyed on", day)
  tab.click("Save")
}

// Changes someone's address on record, and goes back to Papers.
pub fn move(tab: BrowserTab, name: Str, address: Str) {
  tab.click("People")
  tab.click("Edit {name}")
  tab.type("Address", address)
  tab.click("Save")
  tab.click("Papers")
}

// `delivery` is as in "Jan 5 delivery to Celia Park".
pub fn mark_undelivered(tab: BrowserTab, delivery: Str, day: Str) {
  tab.click("Edit the {delivery}")
  tab.click("Came back undelivered")
  tab.type("Came back on", day)
  tab.click("Save")
}

pub fn statuses(tab: BrowserTab) -> List<Text> { tab.texts(css(".docket .status")) }

// Marks the open certificate as filed.
pub fn sign(tab: BrowserTab, day: Str) {
  tab.type("Signed on", day)
  tab.click("Mark as filed")
}

pub fn file_the_motion(tab: BrowserTab) {
  fix_the_motion(tab)
  tab.click("Certificate")
  sign(tab, "2027-01-07")
}

// Opens a certificate by this button, and gives its text.
pub fn read_certificate(tab: BrowserTab, button: Str) -> Text {
  tab.set_clipboard("")
  for target in [button, "Copy text", "Close"] { tab.click(target) }
  tab.copied() else ""
}

// Offers a file to Open a case.
pub fn drop_file(tab: BrowserTab, contents: [u8]) {
  for target in ["Case", "Open a case…"] { tab.click(target) }
  tab.add_file("case.json", "application/json", contents)
  tab.drop_files(css(".drop-zone"), ["case.json"])
}

// Opens the sample, with this day on record as agreed for Tidewater's reply to the motion.
pub fn open_extended(day: Str) -> BrowserTab {
  tidewater = ReplyId { paper: PaperId(3), party: PartyId(2) }
  tab = open_tab("/")
  tab.store(
    :unsent,
    "case",
    json.encode(sample.sample_case().changed(:put_extension(tidewater, date(day)))),
  )
  tab
}
