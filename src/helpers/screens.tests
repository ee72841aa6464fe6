// Reads the page in a tab, and fills in its forms.
import test_tabs { BrowserTab, css }

// Reads a column of a table from top to bottom. The first is 1.
pub fn column(tab: BrowserTab, table: Str, number: Int) -> List<Text> {
  tab.texts(css("{table} tbody td:nth-child({number})"))
}

pub fn has_form(tab: BrowserTab) -> Bool { tab.count(css("dialog[open]")) > 0 }

pub fn type_times(tab: BrowserTab, date: Str, from: Str, until: Str) {
  tab.type("Date", date)
  tab.type("From", from)
  tab.type("Until", until)
}

pub fn sign_in_by_form(tab: BrowserTab, name: Str, password: Str) {
  tab.type("Email", "{name}@example.com")
  tab.type("Password", password)
  tab.click("Sign in")
}

// ## What's on now, on Home

pub fn on_now(tab: BrowserTab) -> List<Text> { tab.texts(css(".on-now .timer")) }

pub const is_off = "The generator is off"
