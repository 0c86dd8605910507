// Swimmers' times.

// In seconds, to the hundredth, and at most a day.
pub type Time = Seconds where 0.01 <= it <= 86_400
pub type Seconds = Decimal(2)
