// Exact amounts of dollars and cents.

pub type Usd = Decimal(2)

// A sum that may be nothing, such as what's left to pay.
pub type Balance = Usd where it >= 0, "can't be negative"

// A sum that's lost, ordered or paid.
pub type Amount = Usd where it > 0, "must be more than 0.00"

// The most that 64 bits of cents can hold.
pub const max_usd = Usd.units(Int.max_value())
