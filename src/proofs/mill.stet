// Lemmas for the mill's claims.
part of mill

proof fn matching_shares_add_up(assay: Assay, all: Shares, places: [Shares], amounts: [Int]) {
  require assay.scale > 0, assay.matches(all, amounts.sum()), places.size == amounts.size
  require every at, place in places { assay.matches(place, amounts[at]) }

  spec grams = places.map(place => place.exact_grams(assay.grower))
  claim all.exact_grams(assay.grower).equals(exact.sum(grams))

  prove every at, place in places { grams[at].equals(assay.grams(amounts[at])) } by {
    matching_shares_are_exact(assay, place, amounts[at])
  }

  matching_shares_are_exact(assay, all, amounts.sum())
  exact.sum_on_one_scale(grams, amounts, assay.scale)
  exact.equal_through(all.exact_grams(assay.grower), exact.sum(grams), assay.grams(amounts.sum()))
}

proof fn matching_shares_are_exact(assay: Assay, shares: Shares, theirs: Int) {
  require assay.scale > 0, assay.matches(shares, theirs)
  claim shares.exact_grams(assay.grower).equals(assay.grams(theirs))
}
