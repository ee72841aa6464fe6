// The quantities that the server and the page both use. A form shows the message after a `where`.
pub type Watts = Int where 1 <= it <= 100_000, "Enter a wattage from 1 to 100,000."
pub type Percent = Int where 0 <= it <= 100, "Enter a percentage from 0 to 100."

// Money is in whole naira. An Amount is one that somebody paid, and a share of that may be nothing.
pub type Naira = Int where 0 <= it <= 10_000_000
pub type Amount = Int where 1 <= it <= 10_000_000, "Enter whole naira, from 1 to 10,000,000."

pub fn power(watts: Int) -> Text { "{watts.with_commas()} W" }

pub fn naira(amount: Int) -> Text {
  if amount < 0 { "−₦{(-amount).with_commas()}" } else { "₦{amount.with_commas()}" }
}

pub fn energy(watt_minutes: Int) -> Text {
  watt_hours = (watt_minutes + 30) / 60
  if watt_hours == 0 and watt_minutes > 0 { return "under 1 Wh" }
  if watt_hours < 1_000 {
    "{watt_hours} Wh"
  } else {
    "{(F64(watt_hours) / 1_000.0).to_fixed(2)} kWh"
  }
}
