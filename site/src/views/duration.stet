import ../rules/works { ticks_per_second }

// A time as the page shows it, in seconds to one decimal place.
pub fn seconds(ticks: Int) -> Text { (F64(ticks) / F64(ticks_per_second)).to_fixed(1) }

expect seconds(0) == "0.0" and seconds(1125) == "4.5"
