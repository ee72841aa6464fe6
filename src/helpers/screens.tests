// Reads the page in a tab, and fills in its forms.
import test_tabs { BrowserTab, css }
import server/scenarios { becomes_true }

// Reads a column of a table from top to bottom. The first is 1.
pub fn column(tab: BrowserTab, table: Str, number: Int) -> List<Text> {
  tab.texts(css("{table} tbody td:nth-child({number})"))
}

pub fn has_form(tab: BrowserTab) -> Bool { tab.count(css("dialog[open]")) > 0 }

pub fn month_in(tab: BrowserTab) -> Text { tab.texts(css(".month-nav h2")).join("") }

pub fn type_times(tab: BrowserTab, date: Str, from: Str, until: Str) {
  tab.type("Date", date)
  tab.type("From", from)
  tab.type("Until", until)
}

pub fn sign_in_by_form(tab: BrowserTab, name: Str, password: Str) {
  tab.type("Email", "{name}@example.com")
  tab.type("Password", password)
  tab.click("Sign in")
}

// ## What's on now, on Home

pub fn on_now(tab: BrowserTab) -> List<Text> { tab.texts(css(".on-now .timer")) }

pub fn shows(tab: BrowserTab, rows: List<Text>) -> Bool {
  becomes_true(5s, () => on_now(tab) == rows)
}

// Some rows of `on_now` that many scenes have.
pub const is_off = "The generator is off"
pub const bayos_generator = "The generator is on Bayo, since Mon 1 Mar 2027, 10:00"
pub const adas_lathe = "Lathe Ada, since Mon 1 Mar 2027, 10:00"
pub const bayos_drill = "Drill Bayo, since Mon 1 Mar 2027, 11:00"

pub fn start_on_page(tab: BrowserTab, machine: Str) {
  tab.click("Start a machine")
  tab.click("Start {machine}")
}

pub fn type_end(tab: BrowserTab, name: Str, end: Str) {
  tab.click("More for {name}")
  tab.click("Type the end")
  tab.type("Until", end)
  tab.click("Save")
}
