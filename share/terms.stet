// What an officer sets when opening a case.

pub const currency = "USD"

pub type Money = Decimal(2)

pub type HourlyRate = Money where 0.01 <= it <= 10_000, "Enter a rate from $0.01 to $10,000."

pub type GraceMinutes = Int
  where 0 <= it <= 43_200, "Enter from 0 to 43,200 minutes, which is 30 days."

pub data Terms { hourly_rate: HourlyRate, grace_minutes: GraceMinutes }
