// Lemmas for the mill's claims.
part of mill

proof fn matching_shares_add_up(assay: Assay, all: Shares, places: [Shares], amounts: [Int]) {
  require assay.scale > 0, assay.matches(all, amounts.sum()), places.size == amounts.size
  require every at, place in places { assay.matches(place, amounts[at]) }

  spec grams = places.map(place => place.exact_grams(assay.grower))
  claim all.exact_grams(assay.grower).equals(exact.sum(grams))

  exact.sum_on_one_scale(grams, amounts, assay.scale)
}

// No vessel is named twice, so a step can't draw more than the mill holds, and its total fits.
proof fn draws_fit_in_what_is_held(vessels: Map<Text, Contents>, draws: Map<Text, PositiveWeight>) {
  require are_in_stock(vessels, draws)
  claim draws.values().sum() <= total_held(vessels)

  draws_fit(SpecMap.of(vessels), draws.entry_list())
}

proof fn draws_fit(vessels: SpecMap<Text, Contents>, draws: [MapEntry<Text, PositiveWeight>]) {
  require every j in 0..draws.size {
    every i in 0..j { draws[i].key != draws[j].key }
  }

  require every draw in draws {
    vessels.get(draw.key) is some(contents) and draw.value <= contents.portion.weight
  }

  decreases draws.size
  claim draws.sum(draw => draw.value)
    <= vessels.entry_list().sum(vessel => vessel.value.portion.weight)

  if draws.last() is some(last) {
    draws_fit(vessels.without(last.key), draws[..draws.size - 1])
  }
}
