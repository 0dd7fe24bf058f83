// Electrical loads.

pub type Hundredths = Decimal(2)
pub type Kilowatts = Hundredths where 0 <= it <= 100_000

// The output on a generator's nameplate. Required loads are percentages of it.
pub type Rating = Kilowatts where it > 0
