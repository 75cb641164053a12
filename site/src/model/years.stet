// Boilers were installed up to the end of 2026, and the last order arrives as 2027 begins.

pub const first_year = 2012
pub const order_year = 2027
pub const last_year = 2036

pub const past_year_count = order_year - first_year
pub const promised_year_count = last_year - order_year + 1

pub type Year = Int where first_year <= it <= last_year
pub type PastYear = Int where first_year <= it < order_year

pub const all_years: List<Year> = years_from(first_year)
pub const promised_years: List<Year> = years_from(order_year)

fn years_from(start: Year) -> List<Year> {
  var years = List<Year>()
  for year in start..=last_year { years.push(year) }
  years
}

expect promised_years == [2027, 2028, 2029, 2030, 2031, 2032, 2033, 2034, 2035, 2036]
