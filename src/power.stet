// What a household subscribes to and uses, and what that costs.

pub type Amps = Int where 0 <= it <= 10_000

// What a meter shows, in kWh.
pub type Reading = Int where 0 <= it <= 99_999_999
