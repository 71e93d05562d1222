// What a household subscribes to and uses, and what that costs.
import json { Json }
import sql { Row }
import ./money { Usd }

// What a bill charges for.
pub type LineKind = amperage | metered
pub LineKind is Json, Row

pub type Amps = Int where 0 <= it <= 10_000

// What a meter shows, in kWh.
pub type Reading = Int where 0 <= it <= 99_999_999

// A month's use, which may be counted on two meters.
pub type Kwh = Int where 0 <= it <= 199_999_998

pub type AmpPrice = Usd where 0 <= it <= 1000

// A kWh is priced in dollars, to a hundredth of a cent.
pub type FineUsd = Decimal(4)
pub type KwhPrice = FineUsd where 0 <= it <= 100

// A meter that was replaced since the last bill.
pub data MeterChange is Json { old_meter_end: Reading, new_meter_start: Reading }

// Returns none if a meter would have run backward.
pub fn kwh_used(start: Reading, end: Reading, change: MeterChange?) -> Kwh? {
  claim if change is none { (result is none) == (end < start) }
  claim if change is none and result is some(kwh) { start + kwh == end }

  // With a replaced meter it's what the two counted, and neither makes up for the other.
  claim if change is some(swap) {
    (result is none) == (swap.old_meter_end < start or end < swap.new_meter_start)
  }

  claim if change is some(swap) and result is some(kwh) {
    kwh == (swap.old_meter_end - start) + (end - swap.new_meter_start)
  }

  // A new meter that takes over at the old one's reading costs the household nothing extra.
  claim if change is some(swap) and swap.old_meter_end == swap.new_meter_start {
    if result is some(kwh) { start + kwh == end }
  }

  replaced = change else return Kwh.of(end - start)
  on_old_meter = try Reading.of(replaced.old_meter_end - start)
  on_new_meter = try Reading.of(end - replaced.new_meter_start)
  on_old_meter + on_new_meter
}

expect kwh_used(1000, 30, MeterChange { old_meter_end: 1050, new_meter_start: 10 }) == 70
expect kwh_used(1000, 500, MeterChange { old_meter_end: 999, new_meter_start: 0 }) is none
expect kwh_used(1000, 9, MeterChange { old_meter_end: 1050, new_meter_start: 10 }) is none

pub fn amperage_charge(amps: Amps, price: AmpPrice) -> Usd {
  claim result.units == amps * price.units

  price * amps
}

pub fn metered_charge(kwh: Kwh, price: KwhPrice) -> Usd {
  // It's the nearest cent, and half a cent rounds up.
  claim -50 < result.units * 100 - kwh * price.units <= 50

  Usd.units((kwh * price.units + 50) / 100)
}

expect amperage_charge(5, 2.5) == 12.5
expect metered_charge(123, 0.3875) == 47.66
