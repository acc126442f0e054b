// Steps and questions that the page tests share. Their clock starts on Monday, March 1, 2027.
import test_tabs { BrowserTab, css }

pub fn open_paper(tab: BrowserTab, title: Str) { tab.click(css(".docket strong", text: title)) }

// Each entitled party, with its deadline or the reason that it has none.
pub fn deadlines(tab: BrowserTab) -> List<Text> {
  dues = tab.texts(css(".standing .due strong"))
  var rows = List<Text>()
  for at, name in tab.texts(css(".standing .who strong")) { rows.push("{name}: {dues[at]}") }
  rows
}
