// The quantities that the server and the page both use. A form shows the message after a `where`.
pub type Watts = Int where 1 <= it <= 100_000, "Enter a wattage from 1 to 100,000."

pub fn power(watts: Int) -> Text { "{watts.with_commas()} W" }
