// Stretches of time, in whole minutes.

// The calendar ends with the year 9999.
pub const last_minute = 4_223_371_680

// Minutes since 1970 began in UTC.
pub type Minute = Int where 0 <= it <= last_minute

pub fn moment_of(minute: Minute) -> Moment { Moment.from_ms(minute * 60_000) }

// It has the minute `start`, and stops short of `end`.
pub data Span { start: Minute, end: Minute } where start < end

pub fn Span.has(self, minute: Int) -> Bool { @start <= minute < @end }

pub fn Span.length(self) -> Int { @end - @start }

// Whether they overlap or touch.
pub fn Span.meets(self, other: Span) -> Bool { @start <= other.end and other.start <= @end }
