// Exact fractions of a gram, for claims.

pub spec data Grams { top: Int, bottom: Int }

pub spec fn Grams.equals(self, other: Grams) -> Bool {
  opaque
  @bottom > 0 and other.bottom > 0 and @top * other.bottom == other.top * @bottom
}

spec fn Grams.plus(self, other: Grams) -> Grams {
  opaque
  Grams { top: @top * other.bottom + other.top * @bottom, bottom: @bottom * other.bottom }
}

pub spec fn sum(terms: [Grams]) -> Grams {
  last = terms.last() else return Grams { top: 0, bottom: 1 }
  sum(terms[..terms.size - 1]).plus(last)
}

// Fractions that can all be written with one bottom are added by adding their tops.
internal proof fn sum_on_one_scale(terms: [Grams], tops: [Int], bottom: Int) {
  require bottom > 0, terms.size == tops.size
  require every at, term in terms { term.equals(Grams { top: tops[at], bottom }) }
  claim sum(terms).equals(Grams { top: tops.sum(), bottom })

  if terms.size > 0 {
    last = terms.size - 1
    sum_on_one_scale(terms[..last], tops[..last], bottom)
  }
}
