import json
import test_tabs { BrowserTab, css, open_blank_tab, open_tab }
import ./pages { alerts, asks_before_reload, deadlines, overtaken, plant, problems }

with test_tabs

fn serve(tab: BrowserTab, name: Str) {
  tab.click("Record delivery to {name}")
  tab.click("Save")
}

test "changes are undone and redone one at a time" {
  tab = open_tab("/")
  serve(tab, "Daniel Voss")
  serve(tab, "Hattie Lindqvist")
  tab.click("Undo")
  expect problems(tab)[1..] == ["Hattie Lindqvist hasn’t been served"]
  tab.click("Undo last change")
  expect problems(tab).size == 3 and tab.is_disabled("Undo last change")
  tab.click("Redo")
  tab.reload()
  expect problems(tab).size == 2
}

test "two tabs with forms open both keep their deliveries, and neither can undo the other's" {
  (one, other) = (open_tab("/"), open_tab("/"))
  one.click("Record delivery to Daniel Voss")
  other.click("Record delivery to Hattie Lindqvist")
  one.click("Save")
  other.click("Save")
  expect problems(one) == ["Sealed Exhibit C went to Celia Park"]
    and problems(other) == problems(one)
  expect one.is_disabled("Undo last change") and not one.is_visible("Undo")
  other.click("Undo")
  expect problems(one)[1..] == ["Hattie Lindqvist hasn’t been served"]
}

test "neither Undo nor Redo erases another tab's change that this one hasn't heard of yet" {
  tab = open_tab("/")
  for name in ["Daniel Voss", "Hattie Lindqvist"] { serve(tab, name) }
  tab.click("Undo last change")

  var theirs = sample.sample_case()
  theirs.caption.signer = "Jo Reed"
  plant(tab, theirs, is_heard: false)
  tab.click(each("Undo last change", "Redo"))
  expect tab.stored(:unsent, "case") == json.encode(theirs)
  expect tab.is_disabled("Undo last change") and tab.is_disabled("Redo")
}

test "a change that the browser can't store isn't called saved" {
  tab = open_tab("/")
  serve(tab, "Daniel Voss")
  expect tab.screen().contains("Delivery saved.")
  tab.set_storage_full(true)
  serve(tab, "Hattie Lindqvist")
  expect tab.screen().contains("couldn't be saved") and not tab.screen().contains("Delivery saved.")
}

test "the page still says that work isn't stored, after the first notice is dismissed" {
  tab = open_tab("/")
  tab.set_storage_full(true)
  serve(tab, "Daniel Voss")
  tab.click("Dismiss")
  serve(tab, "Hattie Lindqvist")
  expect tab.is_visible("Save the case to a file")
  tab.click("Save the case to a file")
  expect case_file.read_case(tab.downloads()[0].text())?.papers.last()?.deliveries.size == 4
}

test "a form isn't refused over this tab's own change that couldn't be stored" {
  tab = open_tab("/")
  tab.set_storage_full(true)
  for title in ["Amended Motion", "Second Amended Motion"] {
    tab.press_in("Edit paper", "enter")
    tab.type("Title", title)
    tab.press_in("Save", "enter")
    expect tab.texts(css("h2")) == [title]
  }
}

type Step = change | undo | redo | fill_storage | free_storage

test "whatever a reload would lose, the page warns of it and asks first" {
  set_time_limit(120s)
  steps: List<Step> = each(
    [:change, :undo, :redo],
    [:fill_storage, :change],
    [:change, :fill_storage, :undo],
    [:change, :undo, :fill_storage, :redo],
    [:fill_storage, :change, :change, :undo],
    [:fill_storage, :change, :free_storage],
    [:fill_storage, :change, :free_storage, :change],
  )

  tab = open_tab("/")
  tab.click("Calendar")
  for step in steps {
    match step {
      :change => tab.press_in("Sunday", "space")
      :undo => tab.press_in("Undo last change", "enter")
      :redo => tab.press_in("Redo", "enter")
      :fill_storage | :free_storage => tab.set_storage_full(step == :fill_storage)
    }
  }

  (shown, has_warned) = (tab.is_checked("Sunday"), tab.is_visible("Save the case to a file"))
  has_asked = asks_before_reload(tab)
  tab.click("Calendar")
  is_lost = tab.is_checked("Sunday") != shown
  expect has_warned == is_lost and has_asked == is_lost
}

test "a reload doesn't take a half-filled form without asking" {
  tab = open_tab("/")
  tab.click("New paper")
  tab.type("Title", "Motion to Strike")
  tab.reload()
  expect tab.browser_messages() == ["Leave site?"]
}

test "if two tabs edit the same delivery, the later save is refused" {
  (one, other) = (open_tab("/"), open_tab("/"))
  for (tab, method) in [(one, "Hand"), (other, "Courier")] {
    tab.click("Edit the Jan 5 delivery to Celia Park")
    tab.click(method)
  }

  one.click("Save")
  other.click("Save")
  expect deadlines(one)[2] == "Brightline Refrigeration: Tue, Jan 19, 2027"
  expect alerts(other) == [overtaken] and other.is_checked("Courier")
}

test "a saved case that reads well, but names a lawyer who's gone, isn't loaded" {
  var damaged = sample.sample_case()
  damaged.people.lawyers.truncate(3)
  tab = open_tab("/")
  plant(tab, damaged)
  tab.reload()
  expect tab.count(css(".unreadable")) == 1
}

fn open_after_earlier_release(saved: Str, is_full: Bool = false) -> BrowserTab {
  tab = open_blank_tab()
  tab.store(:local, "case", saved)
  tab.set_storage_full(is_full)
  tab.visit("/")
  tab
}

test "a case from an earlier release is opened, and stays where it is until it has been copied" {
  var earlier = sample.sample_case()
  earlier.caption.title = "Ash v. Birch"
  is_full = each(false, true)
  tab = open_after_earlier_release(json.encode(earlier), is_full)
  expect tab.texts(css("h1")) == ["Ash v. Birch"]
  expect (tab.stored(:local, "case") == json.encode(earlier)) == is_full

  tab.set_storage_full(false)
  serve(tab, "Daniel Voss")
  tab.reload()
  expect tab.texts(css("h1")) == ["Ash v. Birch"] and problems(tab).size == 2
}

test "the page says so if an earlier release's case can't be read" {
  tab = open_after_earlier_release("damaged")
  expect tab.count(css(".unreadable")) == 1 and tab.stored(:unsent, "case") == "damaged"
}

test "Undo goes back 100 changes" {
  set_time_limit(120s)
  tab = open_tab("/")
  tab.click("Calendar")
  for _ in 0..101 { tab.press_in("Sunday", "space") }
  for _ in 0..100 { tab.press_in("Undo last change", "enter") }
  expect tab.is_disabled("Undo last change") and not tab.is_checked("Sunday")
}
