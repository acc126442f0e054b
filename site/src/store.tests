import test_tabs { BrowserTab, open_tab }
import ./pages { problems }

with test_tabs

fn serve(tab: BrowserTab, name: Str) {
  tab.click("Record delivery to {name}")
  tab.click("Save")
}

test "changes are undone and redone one at a time" {
  tab = open_tab("/")
  serve(tab, "Daniel Voss")
  serve(tab, "Hattie Lindqvist")
  tab.click("Undo")
  expect problems(tab)[1..] == ["Hattie Lindqvist hasn’t been served"]
  tab.click("Undo last change")
  expect problems(tab).size == 3 and tab.is_disabled("Undo last change")
  tab.click("Redo")
  tab.reload()
  expect problems(tab).size == 2
}

test "two tabs with forms open both keep their deliveries, and neither can undo the other's" {
  (one, other) = (open_tab("/"), open_tab("/"))
  one.click("Record delivery to Daniel Voss")
  other.click("Record delivery to Hattie Lindqvist")
  one.click("Save")
  other.click("Save")
  expect problems(one) == ["Sealed Exhibit C went to Celia Park"]
    and problems(other) == problems(one)
  expect one.is_disabled("Undo last change") and not one.is_visible("Undo")
  other.click("Undo")
  expect problems(one)[1..] == ["Hattie Lindqvist hasn’t been served"]
}

test "a change that the browser can't store isn't called saved" {
  tab = open_tab("/")
  serve(tab, "Daniel Voss")
  expect tab.screen().contains("Delivery saved.")
  tab.set_storage_full(true)
  serve(tab, "Hattie Lindqvist")
  expect tab.screen().contains("couldn't be saved") and not tab.screen().contains("Delivery saved.")
}
