import test_tabs { BrowserTab, css, open_tab, role }
import ../pages { alerts, deadlines, overtaken, pick, press, problems }

with test_tabs

test "a new paper opens with a plan for serving everyone" {
  tab = open_tab("/")
  tab.click("New paper")
  tab.type("Title", " Notice of Hearing ")
  tab.type("Kind", "Notice (no reply)")
  pick(tab, "Filed by", "Hattie Lindqvist")
  tab.click("Add a sealed attachment")
  tab.type("Name of attachment 1", "Exhibit D")
  pick(tab, "Cleared to see attachment 1", "Glenn Okafor")
  tab.click("Save")
  expect tab.texts(css("h2")) == ["Notice of Hearing"]
  expect tab.texts(css(".errand p")) == [
    "For Tidewater Cold Storage, by email, hand, courier or mail. Leave out Exhibit D.",
    "For Glenn Okafor, by hand, courier or mail. Enclose Exhibit D.",
    "For Brightline Refrigeration, by hand, courier or mail. Leave out Exhibit D.",
  ]
  tab.click("Record delivery to Priya Raman")
  tab.click("Save")
  expect deadlines(tab)[0] == "Tidewater Cold Storage: No reply needed"
}

test "a half-filled paper says what it lacks" {
  tab = open_tab("/")
  tab.click("New paper")
  tab.click("Save")
  expect alerts(tab) == ["Give the paper a title."]
  tab.type("Title", "Motion")
  tab.click(css(".chip-remove"))
  expect alerts(tab) == ["Choose who filed it."]
  pick(tab, "Filed by", "Glenn Okafor")
  for number in 1..=2 {
    tab.click("Add a sealed attachment")
    tab.type("Name of attachment {number}", "Exhibit A")
  }

  expect alerts(tab) == ["Give each sealed attachment a name of its own."]
  tab.click("Remove attachment 1")
  expect alerts(tab) == []
}

test "clearing a party for an attachment ends the leak, and one that's been sent can't be removed" {
  tab = open_tab("/")
  tab.click("Edit paper")
  expect tab.count(css(".entry > button")) == 0
  pick(tab, "Cleared to see attachment 1", "Brightline Refrigeration")
  tab.click("Save")
  expect problems(tab) == ["Glenn Okafor hasn’t been served", "Hattie Lindqvist hasn’t been served"]
}

test "a paper that's dated ahead has a plan for that day, and nothing to record yet" {
  tab = open_tab("/")
  tab.click("New paper")
  tab.type("Title", "Motion")
  tab.type("Dated", "2027-03-05")
  tab.click("Save")
  expect tab.is_visible("Send on Mar 5, 2027")
  expect tab.count(css(".errand")) == 4 and tab.count(css(".errand button")) == 0
}

test "a deleted paper comes back with its deliveries" {
  tab = open_tab("/")
  before = deadlines(tab)
  tab.click("Edit paper")
  tab.click("Delete")
  expect tab.texts(css("h2")) == ["Opposition to Motion to Stay"]
  tab.click("Undo")
  expect deadlines(tab) == before
}

// Brightline is cleared for Exhibit C, and the first tab then has a new title in the paper's form.
fn two_tabs() -> (BrowserTab, BrowserTab) {
  tab = open_tab("/")
  tab.click("Edit paper")
  pick(tab, "Cleared to see attachment 1", "Brightline Refrigeration")
  tab.click("Save")
  tab.click("Edit paper")
  tab.type("Title", "Amended Motion")
  (tab, open_tab("/"))
}

test "an old form doesn't bring back a clearance that another tab has removed" {
  (tab, other) = two_tabs()
  other.click("Edit paper")
  other.click(css(".entry .chip-remove[aria-label*=Brightline]"))
  other.click("Save")
  tab.click("Save")
  expect problems(other)[0] == "Sealed Exhibit C went to Celia Park"
  expect alerts(tab) == [overtaken] and tab.value("Title") == "Amended Motion"
}

test "a delivery from another tab is kept by an old form's Save, and isn't lost to its Delete" {
  (tab, other) = two_tabs()
  other.click("Record delivery to Hattie Lindqvist")
  other.click("Save")
  tab.click("Delete")
  expect alerts(tab) == [overtaken]
  tab.click("Save")
  expect other.texts(css("h2")) == ["Amended Motion"]
  expect problems(other) == ["Glenn Okafor hasn’t been served"]
}

const cleared = "Cleared to see attachment 1"

test "a name that's typed but not picked stops the form, until it's picked" {
  tab = open_tab("/")
  tab.click("Edit paper")
  tab.type(cleared, "Hattie Lindqvist")
  tab.press("tab")
  tab.click("Save")
  expect alerts(tab) == [
    "“Hattie Lindqvist” hasn’t been picked under Cleared to see it, for Exhibit C. Pick a party from the list, or erase the text.",
  ]
  expect tab.value(cleared) == "Hattie Lindqvist" and tab.stored(:unsent, "case") is none

  pick(tab, cleared, "Hattie Lindqvist")
  tab.click("Save")
  expect tab.texts(css(".errand p"))[1]
    == "Has no lawyer, so serve directly, by hand, courier or mail. Enclose Exhibit C."
}

test "Enter doesn't save past a filer that matches nobody, and the form keeps its entries" {
  tab = open_tab("/")
  tab.click("Edit paper")
  tab.type("Title", "Amended Motion")
  tab.type("Filed by", "Hattie Lindquist")
  tab.press("enter")
  expect alerts(tab) == [
    "“Hattie Lindquist” hasn’t been picked under Filed by. Pick a party from the list, or erase the text.",
  ]
  expect tab.value("Title") == "Amended Motion" and tab.stored(:unsent, "case") is none

  tab.type("Filed by", "")
  tab.press("tab")
  tab.click("Save")
  expect tab.texts(css("h2, .facts"))
    == ["Amended Motion", "Motion dated Jan 4, 2027, filed by Marlow Orchards"]
}

test "an attachment with no name is called by its number, and is asked for a name afterwards" {
  (tab, field) = (open_tab("/"), "Cleared to see attachment 2")
  press(tab, ["Edit paper", "Add a sealed attachment"])
  tab.type(field, "Hatt")
  tab.press("tab")
  tab.click("Save")
  expect alerts(tab) == [
    "“Hatt” hasn’t been picked under Cleared to see it, for attachment 2. Pick a party from the list, or erase the text.",
  ]
  tab.type(field, "")
  expect alerts(tab) == ["Give each sealed attachment a name of its own."]
}

// What can be done in a picker after typing in it.
type Sequel = leave | press_enter | press_escape | pick_first | erase | remove_chip | remove_row

fn follow_with(tab: BrowserTab, field: Str, sequel: Sequel) {
  match sequel {
    :leave => {}
    :press_enter => for key in ["down", "enter"] { tab.press(key) }
    :press_escape => tab.press("escape")
    :pick_first => tab.click(role(:option, "Hattie Lindqvist"))
    :erase => for _ in 0..tab.value(field).size { tab.press("backspace") }
    :remove_chip => tab.click(css(".chip-remove[aria-label*=Okafor]"))
    :remove_row => press(tab, [css("dialog h2"), "Remove attachment 2"])
  }
}

test "a paper is saved just when no picker holds text, and with just the parties that they show" {
  set_time_limit(120s)
  field = each("Filed by", cleared, "Cleared to see attachment 2")
  tab = open_tab("/")
  press(tab, ["Edit paper", "Add a sealed attachment"])
  tab.type("Name of attachment 2", "Exhibit D")
  tab.type(field, "Hatt")
  follow_with(tab, field, each(Sequel.all))
  tab.click(css("dialog h2"))

  pickers = ["Filed by", cleared, "Cleared to see attachment 2"][..tab.count(css(".picker"))]
  has_text = pickers.any(picker => tab.value(picker) != "")
  shown = tab.texts(css(".picker .chip"))
  tab.click("Save")
  if has_text {
    expect alerts(tab).any(it => it.starts_with("“Hatt” hasn’t"))
      and tab.stored(:unsent, "case") is none
  } else {
    expect tab.count(css("dialog")) == 0
    tab.click("Edit paper")
    expect tab.texts(css(".picker .chip")) == shown and shown.size >= 2
  }
}
