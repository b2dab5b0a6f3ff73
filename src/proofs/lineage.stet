// Lemmas for the graph's claims. A `level` is how much of one grower's fruit is in each gram of a
// batch, and the `content` of some amounts is each one times the level of its batch, added up.
part of lineage

proof fn new_batch_changes_no_other(batches: [Batch], added: Batch, at: Int, source: Int) {
  about descends(batches + [added], at, source)
  claim if at < batches.size {
    descends(batches + [added], at, source) == descends(batches, at, source)
  }
}

// The levels of one assay that fits. Its scale is the product of the weights of all the mixtures.
spec fn levels_of(batches: [Batch], grower: Str) -> [Int] {
  claim result.size == batches.size
  claim mixes_by_weight(batches, result)
  claim every at, batch in batches {
    if batch is :delivered(name) {
      result[at] == if name == grower { scale(batches) } else { 0 }
    }
  }

  last = batches.last() else return []
  earlier = batches[..batches.size - 1]
  before = levels_of(earlier, grower)
  match last {
    :delivered(name) => before + [if name == grower { scale(earlier) } else { 0 }]
    :mixed(first, second) => before.map(level => level * (first.weight.units + second.weight.units))
      + [content(first, before) + content(second, before)]
  }
}

spec fn scale(batches: [Batch]) -> Int {
  claim result > 0

  last = batches.last() else return 1
  before = scale(batches[..batches.size - 1])
  if last is :mixed(first, second) {
    before * (first.weight.units + second.weight.units)
  } else {
    before
  }
}

spec fn grams_of_batch(portions: [Portion], at: Int) -> Int {
  portions.sum(portion => if portion.batch == at { portion.weight.units } else { 0 })
}

spec fn amounts_content(amounts: [Nat], levels: [Int]) -> Int {
  opaque
  range_list(0, amounts.size).sum(at => amounts[at].value() * (levels.get(at) else 0))
}

spec fn weights_content(weights: [Weight], levels: [Int], from: Int) -> Int {
  decreases weights.size - from

  weight = weights.get(from) else return 0
  weight.units * (levels.get(from) else 0) + weights_content(weights, levels, from + 1)
}

proof fn nothing_has_no_content(amounts: [Nat], levels: [Int]) {
  require every amount in amounts { amount.value() == 0 }
  claim amounts_content(amounts, levels) == 0
}

proof fn content_after_change(amounts: [Nat], at: Int, amount: Nat, levels: [Int]) {
  about amounts_content(amounts.with_item_at(at, amount), levels)

  require 0 <= at < amounts.size

  claim amounts_content(amounts.with_item_at(at, amount), levels)
    == amounts_content(amounts, levels)
      + (amount.value() - amounts[at].value()) * (levels.get(at) else 0)
}

proof fn regrouping_keeps_content(portions: [Portion], weights: [Weight], levels: [Int]) {
  require every portion in portions { portion.batch < weights.size }
  require every at, weight in weights { weight.units == grams_of_batch(portions, at) }
  claim weights_content(weights, levels, 0) == portions.sum(portion => content(portion, levels))

  regrouping_from(portions, weights, levels, 0)
}

proof fn regrouping_from(portions: [Portion], weights: [Weight], levels: [Int], from: Int) {
  require from >= 0, every portion in portions { portion.batch < weights.size }
  require every at, weight in weights { weight.units == grams_of_batch(portions, at) }
  decreases weights.size - from
  claim weights_content(weights, levels, from) == content_from(portions, levels, from)

  if from < weights.size {
    regrouping_from(portions, weights, levels, from + 1)
    one_batch_less(portions, levels, from)
  }
}

spec fn content_from(portions: [Portion], levels: [Int], from: Int) -> Int {
  portions.sum(portion => if portion.batch >= from { content(portion, levels) } else { 0 })
}

proof fn one_batch_less(portions: [Portion], levels: [Int], at: Int) {
  claim content_from(portions, levels, at)
    == grams_of_batch(portions, at) * (levels.get(at) else 0)
      + content_from(portions, levels, at + 1)
}
