// Opening the page, filling in its forms and reading what it shows.
import test_tabs { BrowserTab, css, open_blank_tab }
import ./accounts { sign_in_by_form }

// Opens a screen as Sam, in a browser that's in another time zone.
pub fn sam_in_zone(zone: Str, address: Str) -> BrowserTab {
  tab = open_blank_tab()
  tab.set_time_zone(zone)
  tab.visit(address)
  sign_in_by_form(tab, "Sam", "a-password")
  tab
}

// Opens the form for a new purchase, and fills it in without saving. `ticking` has the labels of
// the requests to name, and with no `typed_time`, when it was bought is left unanswered.
pub fn fill_in(
  tab: BrowserTab,
  purpose: Str,
  category: Str,
  amount: Str,
  ticking: [Str] = [],
  typed_time: Str? = none,
) {
  tab.click("Record a purchase")
  tab.type("What did you buy?", purpose)
  tab.type("Category", category)
  tab.type("What did it cost?", amount)
  for label in ticking { tab.click(label) }
  if typed_time is some(time) {
    tab.click("Earlier")
    tab.type("Date and time", time)
  }
}

// Browsers put a narrow space before AM and PM.
pub fn plain_spaces(shown: Str) -> Text { shown.replace("\u{202f}", " ") }

pub fn texts(tab: BrowserTab, selector: Str) -> List<Text> {
  tab.texts(css(selector)).map(text => plain_spaces(text))
}

// The history's entries, newest first.
pub fn deeds(tab: BrowserTab) -> List<Text> { texts(tab, ".deed") }
