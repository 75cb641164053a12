// The model counts whole boilers and whole boards, so each share of them says how it's rounded.
import ./count { Count }

pub type Percent = Decimal(1) where 0 <= it <= 100

// Rounds down, which suits a supply, since nobody can fit part of a board.
pub fn whole_share(count: Count, percent: Percent) -> Count {
  claim result <= count
  claim result * 1000 <= count * percent.units < (result + 1) * 1000

  count * percent.units / 1000
}

expect whole_share(399, 0.5) == 1 and whole_share(7, 100) == 7
