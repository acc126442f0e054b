// Each form, against each kind of change that another tab can make while it's open.
import json
import test_tabs { BrowserTab, css, open_tab }
import ../pages { alerts, overtaken, plant, press, saved }
import ../rules/calendar { Closure }
import ../rules/case_file { Caption, Case, Change }
import ../rules/dates { date }
import ../rules/paper { Delivery, Paper }
import ../rules/roster { Lawyer, LawyerId, Party }
import ../sample

with test_tabs

type Record = caption | party | lawyer | paper | delivery | holiday | open_day

// The sample, with a lawyer whom nothing names, so that each record below can be deleted.
fn first_case() -> Case {
  var case = sample.sample_case()
  case.people.lawyers.push(Lawyer { ..case.people.lawyers[0], id: LawyerId(9) })
  case.people.lawyers[4].contact.name = "Eve Stone"
  case
}

// Opens the record's form, and enters a change.
fn start_editing(record: Record) -> BrowserTab {
  (presses, field): (List<Text>, Text) = match record {
    :caption => (["Case", "Case details…"], "Who signs the certificates")
    :party => (["People", "Edit Roy Dunmore"], "Name")
    :lawyer => (["People", "Edit Eve Stone"], "Name")
    :paper => (["Edit paper"], "Title")
    :delivery => (["Edit the Jan 4 delivery to Priya Raman"], "Address")
    :holiday => (["Calendar", "Previous month", "February 15, 2027, closed"], "Reason")
    :open_day => (["Calendar", "March 2, 2027, open"], "Reason")
  }

  tab = open_tab("/")
  plant(tab, first_case())
  press(tab, presses)
  tab.type(field, "Mine")
  tab
}

// What another tab might do to the record. The first of these doesn't delete it.
fn changes_to(record: Record) -> List<Change> {
  case = first_case()
  (dunmore, stone, motion) = (case.people.parties[3], case.people.lawyers[4], case.papers[2])
  (sent, holiday) = (motion.deliveries[0], date("2027-02-15"))
  match record {
    :caption => [:set_caption(Caption { ..case.caption, signer: "Theirs" })]
    :party => [:put_party(Party { ..dunmore, role: :intervenor }), :remove_party(dunmore.id)]
    :lawyer => [:put_lawyer(Lawyer { ..stone, firm: "Theirs" }), :remove_lawyer(stone.id)]
    :paper => [:put_paper(Paper { ..motion, kind: :notice }), :remove_paper(motion.id)]
    :delivery => [
      :put_delivery(motion.id, Delivery { ..sent, method: :mail }, []),
      :remove_delivery(motion.id, sent.id),
      :remove_paper(motion.id),
    ]
    :holiday => [:close_day(Closure { day: holiday, reason: "Theirs" }), :reopen_day(holiday)]
    :open_day => [:close_day(Closure { day: date("2027-03-02"), reason: "Theirs" })]
  }
}

test "no form saves or deletes a record that another tab has changed, and each keeps its entries" {
  set_time_limit(120s)
  record = each(Record.all)
  tab = start_editing(record)
  (heading, buttons) = (tab.texts(css("dialog h2")), ["Save"] + tab.texts(css("dialog .delete")))
  for change in changes_to(record) {
    theirs = first_case().changed(change)
    for is_heard in [false, true] {
      plant(tab, theirs, is_heard)
      for button in buttons {
        tab.click(button)
        expect saved(tab) == theirs and alerts(tab) == [overtaken]
      }
    }
  }

  expect tab.texts(css("dialog h2")) == heading
  plant(tab, first_case())
  tab.click("Save")
  expect json.encode(saved(tab)).contains("Mine")
}

test "changes to every other record neither stop a form nor are lost to it" {
  set_time_limit(120s)
  record = each(Record.all)
  tab = start_editing(record)
  button = each(["Save"] + tab.texts(css("dialog .delete")))

  // Deleting a paper deletes its deliveries too.
  is_whole_paper = record == :paper and button == "Delete"
  others = Record.all.filter(it => it != record and not (is_whole_paper and it == :delivery))
  var changes = others.map(other => changes_to(other)[0])
  changes.extend([:set_weekday(6, false), :extend_calendar(2029)])
  motion = first_case().papers[2]
  if not is_whole_paper {
    changes.push(:remove_delivery(motion.id, motion.deliveries[1].id))
  }

  var theirs = first_case()
  for change in changes { theirs = theirs.changed(change) }
  plant(tab, theirs)
  tab.click(button)
  expect tab.count(css("dialog")) == 0 and saved(tab) != theirs
  for change in changes { expect saved(tab).changed(change) == saved(tab) }
}

test "a case isn't replaced over any change that was made after the dialog opened" {
  set_time_limit(120s)
  (command, button) = each(("New case…", "Save"), ("Open a case…", "Open the sample case"))
  tab = open_tab("/")
  plant(tab, first_case())
  press(tab, ["Case", command])
  if button == "Save" {
    for field in ["Case title", "Court", "Case number", "Who signs the certificates"] {
      tab.type(field, "Mine")
    }
  }

  for change in Record.all.map(record => changes_to(record)[0]) + [:set_weekday(6, false)] {
    theirs = first_case().changed(change)
    plant(tab, theirs)
    tab.click(button)
    expect saved(tab) == theirs and alerts(tab) == [overtaken]
  }
}
