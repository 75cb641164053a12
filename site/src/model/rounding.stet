// Fractions of a board, and how they become whole boards.
import ./count { Count }

// A failure rate is in thousandths, and climbs over 1 to 12 years, each of which divides 27,720. So
// a boiler's expected failures are always a whole number of these parts.
pub const parts_per_board = 1000 * 27_720

pub type Parts = Int where it >= 0

// A half goes up.
pub fn nearest_boards(amount: Parts) -> Count {
  claim -parts_per_board < 2 * (result * parts_per_board - amount) <= parts_per_board

  (amount + parts_per_board / 2) / parts_per_board
}

// Rounds the total of the amounts once, and shares those boards among them.
pub fn apportion(amounts: [Parts]) -> List<Count> {
  proved require amounts.sum() <= Int.max_value() - parts_per_board
  claim never panics
  claim result.size == amounts.size
  claim -parts_per_board < 2 * (result.sum() * parts_per_board - amounts.sum()) <= parts_per_board
  claim favors_largest_fractions(result, amounts)

  total = nearest_boards(amounts.sum())
  positions = List.filled_by(amounts.size, i => i)
  var shares: List<Count> = amounts.map(amount => amount / parts_per_board)
  prove shares.sum() * parts_per_board <= amounts.sum()
  for given in shares.sum()..total {
    invariant shares.sum() == given and favors_largest_fractions(shares, amounts)

    // A share that has had its extra board is over its amount, so it isn't picked again.
    furthest_short = positions.max_by(i => amounts[i] - shares[i] * parts_per_board) else never
    shares[furthest_short] += 1
  }

  shares
}

// Each share is its amount's whole part, or one more if that left a fraction. None is rounded up
// ahead of one with a larger fraction, or of an earlier one with the same.
pub spec fn favors_largest_fractions(shares: [Count], amounts: [Parts]) -> Bool {
  shares.size == amounts.size and every i, amount in amounts {
    (whole, fraction) = (amount / parts_per_board, amount % parts_per_board)
    shares[i] == whole
      or (shares[i] == whole + 1 and fraction > 0 and every j, other in amounts {
        is_ahead =
          other % parts_per_board > fraction or (other % parts_per_board == fraction and j < i)
        if is_ahead { shares[j] == other / parts_per_board + 1 }
      })
  }
}
