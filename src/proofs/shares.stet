// Lemmas for the claims about rounding.
part of shares

spec fn Shares.rounded_down(self, grower: Str, total: Int) -> Int {
  opaque
  @exact_part(grower) * total / max(@exact_whole(), 1)
}

spec fn Shares.remainder(self, grower: Str, total: Int) -> Int {
  opaque

  claim if total >= 0 and @exact_whole() > 0 {
    0 <= result < @exact_whole()
      and @rounded_down(grower, total) * @exact_whole() + result == @exact_part(grower) * total
  }

  @exact_part(grower) * total % max(@exact_whole(), 1)
}

spec fn sum_of(shortfalls: [Shortfall]) -> Int {
  shortfalls.sum(shortfall => shortfall.remainder.value())
}

spec fn are_distinct(shortfalls: [Shortfall]) -> Bool {
  every j in 0..shortfalls.size {
    every i in 0..j { shortfalls[i].grower != shortfalls[j].grower }
  }
}

// Each remainder is less than a unit, so more growers have one than there are units to hand out.
proof fn spare_units_go_to_real_shortfalls(shortfalls: [Shortfall], spare_units: Int, whole: Int) {
  require whole > 0, every shortfall in shortfalls { shortfall.remainder.value() < whole }
  require sum_of(shortfalls) == spare_units * whole
  require every j in 0..shortfalls.size {
    every i in 0..j {
      shortfalls[i].remainder.value() >= shortfalls[j].remainder.value()
    }
  }

  claim spare_units <= shortfalls.size
  claim every at in 0..spare_units { shortfalls[at].remainder.value() > 0 }

  sum_bounds(shortfalls, shortfall => shortfall.remainder.value(), 0, whole)
}
