// How some weight of fruit or oil divides among its growers: exactly, and rounded for display.
part proofs/shares

import big { Nat }
import ./exact { Grams }
import ./weight { Kg, Weight }

// A fraction in its lowest terms, so that `==` compares values.
pub type Fraction { pub readonly numerator: Nat, pub readonly denominator: Nat }

pub Fraction is Equal

pub Fraction is Shown {
  fn text(self) -> Text { "{@numerator}/{@denominator}" }
}

pub type Percent = Decimal(2)

// A grower's share is their part divided by `whole`. Only growers who have a share are in `parts`.
pub type Shares { pub readonly weight: Weight, parts: Map<Text, Nat>, whole: Nat }
  claim @whole.value() == total_of(@parts)
  claim are_positive(@parts)

pub spec fn are_positive(parts: Map<Text, Nat>) -> Bool {
  every _, part in parts { part.value() > 0 }
}

pub spec fn total_of(parts: Map<Text, Nat>) -> Int { parts.values().sum(part => part.value()) }

pub spec fn part_of(parts: Map<Text, Nat>, grower: Str) -> Int {
  if parts.get(grower) is some(part) { part.value() } else { 0 }
}

pub spec fn Shares.exact_whole(self) -> Int { @whole.value() }

pub spec fn Shares.exact_part(self, grower: Str) -> Int { part_of(@parts, grower) }

// The grower's share of the weight, with no rounding.
internal spec fn Shares.exact_grams(self, grower: Str) -> Grams {
  Grams { top: @weight.units * @exact_part(grower), bottom: max(@exact_whole(), 1) }
}

internal fn Shares.new(weight: Weight, take parts: Map<Text, Nat>) -> Shares {
  proved require are_positive(parts)
  claim result.weight == weight
  claim result.exact_whole() == total_of(old parts)
  claim every grower: Text { result.exact_part(grower) == part_of(old parts, grower) }

  var whole = Nat.zero()
  for _, part in parts { whole = whole.add(part) }
  Shares { weight, parts, whole }
}

// Returns everyone who has a share, however small, in the order of their names.
pub fn Shares.growers(self) -> List<Text> {
  claim every grower: Text { result.has(grower) == (@exact_part(grower) > 0) }
  claim every at in 1..result.size { result[at - 1] < result[at] }

  @parts.keys().sorted()
}

// Returns the grower's exact share, which is 0/1 if they have none.
pub fn Shares.fraction(self, grower: Str) -> Fraction {
  claim result.denominator.value() > 0
  claim @exact_part(grower) * result.denominator.value()
    == result.numerator.value() * @exact_whole()
  claim if @exact_part(grower) == 0 { result.numerator.value() == 0 }

  part = @parts.get(grower)
    else return Fraction { numerator: Nat.zero(), denominator: Nat.from_u64(1) }
  common = part.gcd(@whole)
  Fraction { numerator: divide_exactly(part, common), denominator: divide_exactly(@whole, common) }
}

// Returns each grower's weight to the gram.
pub fn Shares.rounded_weights(self) -> Map<Text, Kg> {
  claim if @parts.size > 0 { result.values().sum(weight => weight.units) == @weight.units }
  claim @is_rounded_fairly(result, Kg(@weight))

  @apportion(Kg(@weight))
}

// Returns each grower's share to a hundredth of a percent.
pub fn Shares.rounded_percents(self) -> Map<Text, Percent> {
  claim if @parts.size > 0 {
    result.values().sum(percent => percent.units) == Percent(100).units
  }

  claim @is_rounded_fairly(result, Percent(100))

  @apportion(Percent(100))
}

// Whether just those who have a share are listed, and each is less than one unit from their exact
// share of the total.
spec fn Shares.is_rounded_fairly<D: Decimal>(self, rounded: Map<Text, D>, total: D) -> Bool {
  every grower: Text {
    match rounded.get(grower) {
      some(share) => {
        error = share.units * @exact_whole() - @exact_part(grower) * total.units
        @exact_part(grower) > 0 and -@exact_whole() < error < @exact_whole()
      }
      none => @exact_part(grower) == 0
    }
  }
}

type Shortfall { grower: Text, remainder: Nat }

// Hands out a total by the largest remainder method: everyone's share is rounded down, and the
// units that are left go to those who lost most by that. A tie goes to the first name.
fn Shares.apportion<D: Decimal>(self, total: D) -> Map<Text, D> {
  claim if @parts.size > 0 { result.values().sum(share => share.units) == total.units }
  claim @is_rounded_fairly(result, total)

  if @parts.is_empty() { return Map() }
  var rounded = Map<Text, D>(), shortfalls = List<Shortfall>()
  for grower, part in @parts {
    invariant every name: Text {
      rounded.has(name) == (@parts.has(name) and not _rest.has(name))
    }

    invariant every name, share in rounded { share.units == @rounded_down(name, total.units) }
    invariant are_distinct(shortfalls),
      every short in shortfalls {
        rounded.has(short.grower)
          and short.remainder.value() == @remainder(short.grower, total.units)
      }

    invariant rounded.values().sum(share => share.units) * @whole.value() + sum_of(shortfalls)
      == (@whole.value() - _rest.entry_list().sum(entry => entry.value.value())) * total.units

    division =
      part.mul(Nat.from_u64(u64(total.units))).div_rem(@whole) else panic("no part is zero")
    rounded[grower] =
      D.units(Int(division.quotient.to_u64() else panic("no part exceeds the whole")))
    shortfalls.push(Shortfall { grower, remainder: division.remainder })
  }

  shortfalls.sort_with(has_priority)
  spare_units = Size(total.units - rounded.values().sum(share => share.units))
  prove are_distinct(shortfalls)
  proof spare_units_go_to_real_shortfalls(shortfalls, spare_units, @whole.value())
  spec floors = rounded
  for at in 0..spare_units {
    invariant rounded.values().sum(share => share.units) == total.units - spare_units + at
    invariant every name: Text { rounded.has(name) == floors.has(name) }
    invariant every later in at..shortfalls.size {
      rounded.get(shortfalls[later].grower) == floors.get(shortfalls[later].grower)
    }

    invariant every name, share in rounded {
      added = share.units - @rounded_down(name, total.units)
      added == 0 or (added == 1 and @remainder(name, total.units) > 0)
    }

    rounded[shortfalls[at].grower] += D.units(1)
  }

  rounded
}

fn has_priority(a: Shortfall, b: Shortfall) -> Bool {
  order = a.remainder.compare(b.remainder)
  order > 0 or (order == 0 and a.grower < b.grower)
}

// Panics rather than lose a remainder, since that would make a share wrong.
internal fn divide_exactly(dividend: Nat, divisor: Nat) -> Nat {
  claim result.value() * divisor.value() == dividend.value(), divisor.value() > 0

  division = dividend.div_rem(divisor) else panic("the divisor isn't zero")
  if not division.remainder.is_zero() { panic("the divisor is a factor") }
  division.quotient
}
