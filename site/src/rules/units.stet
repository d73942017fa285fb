// Every figure is a whole number of some small unit, so sums are exact in any order.

// A length in nanometers, to the picometer.
pub type Nm = Decimal(3)

// A length that someone enters. Ten micrometers is far beyond any lithography budget, and having a
// limit keeps every square within an i128.
pub type Amount = Nm where 0 <= it <= 10_000

pub type SignedAmount = Nm where -10_000 <= it <= 10_000

pub type Percent = Decimal(1)
pub type Share = Percent where 0 <= it <= 100

pub const picometer: Nm = 0.001
pub const max_picometers = 10_000_000

// What's left of an Amount after corrections is counted in femtometers, a thousand times finer.
pub const femtometers_per_picometer = 1000

// Rows and causes are known by numbers that are never used twice.
pub type Id = Int

pub fn femtometers(length: Nm) -> Int { length.units * femtometers_per_picometer }

// Errors are rounded up, so that this step never brings one within a limit.
pub fn rounded_up(error: Int) -> Nm {
  claim (result.units - 1) * 1000 < error <= result.units * 1000

  Nm.units(error.ceil_div(femtometers_per_picometer))
}

// The same for an error that has a sign.
pub fn rounded_out(error: Int) -> Nm { rounded_up(error.abs()) * error.sign() }

expect rounded_out(-1001) == -0.002
expect rounded_up(1_414_001) == 1.415 and rounded_up(1_414_000) == 1.414 and rounded_up(0) == 0

// This is for drawing, and no figure is worked out from it.
pub fn as_float(length: Nm) -> F64 { F64(length.units) / 1000.0 }
