// The exact numbers that a bill is made of. Nothing in this library is a float.

// An amount of water, in the unit that the tariff names.
pub type Volume = Quantity where it >= 0

// An amount of dissolved material, in the unit that goes with the tariff's unit of volume.
pub type Mass = Quantity where it >= 0

pub type Quantity = Decimal(3)

pub type Money = Decimal(2)

// The price of one unit.
pub type Rate = Price where it >= 0

pub type Price = Decimal(6)

// In milligrams per liter.
pub type Concentration = Decimal(4) where it >= 0

pub type Percent = Decimal(2) where 0 <= it <= 100

// A result doesn't fit in 64 bits, as about 9 * 10^15 units of water wouldn't.
pub data TooLarge {}

TooLarge is Shown {
  fn text(self) -> Text { "a volume or a charge is too large to calculate" }
}

pub fn total_volume(volumes: [Volume]) -> Volume {
  claim if succeeds { result == volumes.sum() }

  var total: Volume = 0
  for volume in volumes {
    total = Quantity.checked_add(total, volume) else fail TooLarge {}
  }

  total
}

// Returns what's left of `whole` after `part`, which is nothing if `part` is the larger.
pub fn remainder(whole: Volume, part: Volume) -> Volume {
  if part >= whole { 0 } else { whole - part }
}
