// Weights, as the mill's scales give them: in kilograms, to the gram.

pub type Kg = Decimal(3)

// A weight that may be nothing, such as a step's loss.
pub type Weight = Kg where it >= 0

// The weight of something that's really there, such as a delivery.
pub type PositiveWeight = Kg where it > 0
