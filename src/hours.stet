// Amounts of running time.
import json { Json }
import ./history { exact_ms }

// Hours that were worked out, which have no limit and may be negative.
pub type Figure = Decimal(2)

// Hours that were posted, such as what a meter shows or a part's rated life.
pub type Hours = Figure where 0 <= it <= 10_000_000

// Claims have their own copy of this, in `history.exact_ms`.
const ms_per_hundredth = 36_000

pub fn in_ms(hours: Hours) -> Int {
  claim result * 100 == hours.units * 60 * 60 * 1_000

  hours.units * ms_per_hundredth
}

// The lowest and highest possible running time, in milliseconds. `unmetered` is the part of `high`
// that no pair of readings covers, such as the time since the last one.
pub data Range { low: Int = 0, high: Int = 0, unmetered: Int = 0 }

pub fn Range.plus(self, other: Range) -> Range {
  Range { low: @low + other.low, high: @high + other.high, unmetered: @unmetered + other.unmetered }
}

pub data Figures is Json { low: Figure, high: Figure, unmetered: Figure }

// Rounds outward, so that whatever was in the range still is.
pub fn Range.figures(self) -> Figures {
  claim 0 <= @low - exact_ms(result.low) < exact_ms(0.01)
  claim 0 <= exact_ms(result.high) - @high < exact_ms(0.01)

  Figures {
    low: Figure.units(@low.floor_div(ms_per_hundredth)),
    high: Figure.units(@high.ceil_div(ms_per_hundredth)),
    unmetered: Figure.units(@unmetered.ceil_div(ms_per_hundredth)),
  }
}

expect Range { low: 71_999, high: 72_001, unmetered: 1 }.figures()
  == Figures { low: 0.01, high: 0.03, unmetered: 0.01 }
