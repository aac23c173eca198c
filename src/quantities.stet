// The exact numbers that a bill is made of. Nothing in this library is a float.

// An amount of water, in the unit that the tariff names.
pub type Volume = Quantity where it >= 0

pub type Quantity = Decimal(3)
