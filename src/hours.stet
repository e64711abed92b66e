// Amounts of running time.

// What a meter shows, or a part's rated life.
pub type Hours = Decimal(2) where 0 <= it <= 10_000_000

const ms_per_hundredth = 36_000

pub fn in_ms(hours: Hours) -> Int {
  claim result * 100 == hours.units * 60 * 60 * 1_000

  hours.units * ms_per_hundredth
}

// The lowest and highest possible running time, in milliseconds. `unmetered` is the part of `high`
// that no pair of readings covers, such as the time since the last one.
pub data Range { low: Int = 0, high: Int = 0, unmetered: Int = 0 }

pub fn Range.plus(self, other: Range) -> Range {
  Range { low: @low + other.low, high: @high + other.high, unmetered: @unmetered + other.unmetered }
}
