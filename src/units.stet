// The relay counts in whole liters, milliseconds and millimeters, so its arithmetic is exact.
// On the wire, times are in seconds, and positions and heights in meters, with up to three
// decimals.

pub const max_liters = 1_000_000_000_000_000_000

pub type Liters = Int where 0 <= it <= max_liters

pub const max_time = 1_000_000_000_000_000_000

// Simulated time since the run began, in milliseconds.
pub type Time = Int where 0 <= it <= max_time

// The length of a model's time step, in milliseconds.
pub type StepLength = Int where 1 <= it <= 1_000_000_000

// A place along the dike, in millimeters.
pub type Position = Int where 0 <= it <= 1_000_000_000_000

pub const max_height = 10_000_000

// The height of the water's surface, in millimeters. Many are kept, so each takes just four bytes.
pub type Height = i32 where -max_height <= it <= max_height

type Thousandths = Decimal(3)

// Reads seconds as milliseconds, or meters as millimeters.
pub fn parse_thousandths(word: Str) -> Int? { Thousandths.read(word)?.units }

// The reverse of `parse_thousandths`, for a time.
pub fn seconds(ms: Int) -> Text { Thousandths.units(ms).text().without_trailing_zeros() }

pub fn meters(height: Height) -> Text { Thousandths.units(height).text().without_trailing_zeros() }

expect meters(0) == "0" and meters(-1) == "-0.001" and meters(-10_000_000) == "-10000"
expect seconds(0) == "0" and seconds(60_000) == "60" and seconds(1_050) == "1.05"
expect parse_thousandths("12.5") == 12_500
expect parse_thousandths("0.0001") is none
