// Exact amounts and percentages.
import ./truth { fits, nearest_cent }

pub type Money = Decimal(2)

// 12.5 means 12.5%.
pub type Percent = Decimal(4)

const units_in_100_percent = 1_000_000

// Rounds to the nearest cent, with a half cent going away from zero. Returns none if the share is
// too large to be Money.
pub fn share(amount: Money, rate: Percent) -> Money? {
  spec exact = amount.units * rate.units
  claim if exact.abs() <= Int.max_value() * 1_000_000 { result is not none }
  claim if result is some(cents) {
    error = cents.units * 1_000_000 - exact
    if exact >= 0 { -500_000 < error <= 500_000 } else { -500_000 <= error < 500_000 }
  }

  claim (result is not none) == fits(nearest_cent(exact))
  claim if result is some(cents) { cents.units == nearest_cent(exact) }

  amount.mul_div(rate.units, units_in_100_percent, :half_up)
}

expect share(200, 12.5) == 25
expect share(0.01, 50) == 0.01 and share(-0.01, 50) == -0.01
expect share(0.01, 49.9999) == 0
expect share(Money.units(Int.max_value()), 100) == Money.units(Int.max_value())
expect share(Money.units(Int.max_value()), 100.0001) is none
