// How some weight of fruit or oil divides among its growers: exactly, and rounded for display.
import big { Nat }
import ./weight { Kg, Weight }

// A fraction in its lowest terms, so that `==` compares values.
pub type Fraction { pub readonly numerator: Nat, pub readonly denominator: Nat }

pub Fraction is Equal

pub Fraction is Shown {
  fn text(self) -> Text { "{@numerator}/{@denominator}" }
}

pub type Percent = Decimal(2)

// A grower's share is their part divided by `whole`. Only growers who have a share are in `parts`.
pub type Shares { pub readonly weight: Weight, parts: Map<Text, Nat>, whole: Nat }

pub fn Shares.new(weight: Weight, take parts: Map<Text, Nat>) -> Shares {
  var whole = Nat.zero()
  for _, part in parts { whole = whole.add(part) }
  Shares { weight, parts, whole }
}

// Returns everyone who has a share, however small, in the order of their names.
pub fn Shares.growers(self) -> List<Text> { @parts.keys().sorted() }

// Returns the grower's exact share, which is 0/1 if they have none.
pub fn Shares.fraction(self, grower: Str) -> Fraction {
  part = @parts.get(grower)
    else return Fraction { numerator: Nat.zero(), denominator: Nat.from_u64(1) }
  common = part.gcd(@whole)
  Fraction { numerator: divide_exactly(part, common), denominator: divide_exactly(@whole, common) }
}

// Returns each grower's weight to the gram. They add up to the whole weight.
pub fn Shares.rounded_weights(self) -> Map<Text, Kg> {
  Map.of(@apportion(@weight.units), quota => (quota.grower, Kg.units(quota.units)))
}

// Returns each grower's share to a hundredth of a percent. They add up to 100.
pub fn Shares.rounded_percents(self) -> Map<Text, Percent> {
  Map.of(@apportion(Percent(100).units), quota => (quota.grower, Percent.units(quota.units)))
}

type Quota { grower: Text, units: Int, remainder: Nat }

// Hands out whole units by the largest remainder method: everyone's share is rounded down, and the
// units that are left go to those who lost most by that. A tie goes to the first name.
fn Shares.apportion(self, units: Int) -> List<Quota> {
  require units >= 0

  var quotas = List<Quota>(), left = units
  for grower, part in @parts {
    division = part.mul(Nat.from_u64(u64(units))).div_rem(@whole) else panic("no part is zero")
    rounded_down = Int(division.quotient.to_u64() else panic("no part is more than the whole"))
    quotas.push(Quota { grower, units: rounded_down, remainder: division.remainder })
    left -= rounded_down
  }

  quotas.sort_with(has_priority)
  for at in 0..left { quotas[at].units += 1 }
  quotas
}

fn has_priority(a: Quota, b: Quota) -> Bool {
  order = a.remainder.compare(b.remainder)
  order > 0 or (order == 0 and a.grower < b.grower)
}

// Panics rather than lose a remainder, since that would make a share wrong.
pub fn divide_exactly(dividend: Nat, divisor: Nat) -> Nat {
  division = dividend.div_rem(divisor) else panic("the divisor isn't zero")
  if not division.remainder.is_zero() { panic("the divisor is a factor") }
  division.quotient
}
