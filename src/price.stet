// What the tanker charges.
import json
import ./water { Liters }

pub type Euros = Decimal(2)

pub data Price { euros_per_load: Rate, euros_per_m3: Rate }

const max_rate: Euros = 100_000

pub data Rate { amount: Euros } where 0 <= amount <= max_rate

// A plain Decimal would be read in quotes too, which no other number in cistern.json is.
pub Rate is StandIn {
  rejection = "must be a number from 0 to 100,000, in whole cents"

  fn stand_in(self) -> json.RawJson { json.encode_raw(@amount) }

  fn from_stand_in(take written: json.RawJson) -> Rate? {
    amount = try Euros.read(written.text())
    if 0 <= amount <= max_rate { Rate { amount } } else { none }
  }
}

// What one load of this size costs, in cents. Half a cent is rounded up.
pub spec fn Price.cents_for(self, liters: Int) -> Int {
  @euros_per_load.amount.units + (@euros_per_m3.amount.units * liters + 500) / 1000
}

pub fn Price.of_load(self, liters: Liters) -> Euros {
  claim result.units == @cents_for(liters)

  // The owner is never told more than half a cent too much or too little for a load.
  claim -500
    < 1000 * (result.units - @euros_per_load.amount.units) - @euros_per_m3.amount.units * liters
    <= 500

  @euros_per_load.amount + (@euros_per_m3.amount * liters).div(1000, :half_up)
}
