// The provenance graph. Each node is a batch: fruit or oil that's the same all the way through.
//
// A batch is either a delivery or a mixture of portions of two earlier batches. Drawing, pressing
// and losing a part don't change what something is made of, so only mixing adds a node. Nodes never
// change, so what's in a lot can't be affected by anything that happens after it's bottled.
part proofs/lineage

import big { Nat }
import ./exact { Grams }
import ./shares { Shares, are_positive, divide_exactly, part_of, total_of }
import ./weight { PositiveWeight, Weight }

// Batches are numbered from 0, in the order that they were made.
pub data Portion { batch: Size, weight: PositiveWeight }

type Batch = delivered(grower: Text) | mixed(Portion, Portion)

pub type Lineage { batches: List<Batch> = [] }
  claim every at, batch in @batches {
    if batch is :mixed(first, second) { first.batch < at and second.batch < at }
  }

// Whether any of the batch `source` is in the batch `at`.
pub spec fn Lineage.contains(self, at: Int, source: Int) -> Bool { descends(@batches, at, source) }

spec fn descends(batches: [Batch], at: Int, source: Int) -> Bool {
  claim if result { source <= at }
  decreases at

  if at == source { return true }
  batches.get(at) is :mixed(first, second)
    and first.batch < at
    and second.batch < at
    and (descends(batches, first.batch, source) or descends(batches, second.batch, source))
}

// Whether `earlier` has only been added to, so that its batches still contain just what they did.
pub spec fn Lineage.extends(self, earlier: Lineage) -> Bool {
  keeps_sources = every at: Int, source: Int {
    if at < earlier.size() { @contains(at, source) == earlier.contains(at, source) }
  }

  keeps_shares = every assay: Assay {
    if @fits(assay) { earlier.fits(assay) }
  }

  @size() >= earlier.size() and keeps_sources and keeps_shares
}

pub fn Lineage.new() -> Lineage { Lineage {} }

pub fn Lineage.size(self) -> Size { @batches.size }

pub fn Lineage.add_delivery(edit self, grower: Str, weight: PositiveWeight) -> Portion {
  claim @extends(old self), @size() == (old self).size() + 1
  claim result == Portion { batch: (old self).size(), weight }
  claim every source: Int { @contains(result.batch, source) == (source == result.batch) }
  claim every assay: Assay {
    if @fits(assay) {
      assay.theirs(result) == assay.theirs_delivered(grower, weight)
    }
  }

  @batches.push(:delivered(grower))
  Portion { batch: @batches.size - 1, weight }
}

// Returns what a vessel holds once `added` is poured in with what it held, if anything.
pub fn Lineage.mix(edit self, held: Portion?, added: Portion) -> Portion {
  require added.batch < @size(), if held is some(portion) { portion.batch < @size() }

  claim @extends(old self), result.batch < @size()
  claim result.weight == (held?.weight else 0) + added.weight
  claim every source in 0..(old self).size() {
    @contains(result.batch, source)
      == (@contains(added.batch, source)
        or (held is some(portion) and @contains(portion.batch, source)))
  }

  claim every assay: Assay {
    if @fits(assay) {
      assay.theirs(result) == assay.theirs_if_any(held) + assay.theirs(added)
    }
  }

  first = held else return added
  @batches.push(:mixed(first, added))
  Portion { batch: @batches.size - 1, weight: first.weight + added.weight }
}

// Says of each batch whether any of `source` is in it. No amount is worked out, so there's nothing
// that dilution could round away.
pub fn Lineage.reached_by(self, source: Size) -> List<Bool> {
  claim result.size == @size()
  claim every at, is_reached in result { is_reached == @contains(at, source) }

  var reached = List<Bool>()
  for at, batch in @batches {
    inherits = batch is :mixed(first, second) and (reached[first.batch] or reached[second.batch])
    reached.push(at == source or inherits)
  }

  reached
}

// Follows one grower's fruit. Their fraction of the batch `at` is `levels[at] / scale`, where the
// scale is any number that's large enough to make every level whole.
pub spec data Assay { grower: Text, scale: Int, levels: [Int] }

pub spec fn Assay.level(self, batch: Int) -> Int { @levels.get(batch) else 0 }

// The grower's grams in a portion, times the scale.
pub spec fn Assay.theirs(self, portion: Portion) -> Int { content(portion, @levels) }

pub spec fn Assay.theirs_if_any(self, portion: Portion?) -> Int {
  if portion is some(found) { @theirs(found) } else { 0 }
}

// The same for a delivery, which is all theirs or not theirs at all.
pub spec fn Assay.theirs_delivered(self, grower: Str, weight: PositiveWeight) -> Int {
  if grower == @grower { weight.units * @scale } else { 0 }
}

pub spec fn Assay.grams(self, theirs: Int) -> Grams { Grams { top: theirs, bottom: @scale } }

// Whether these shares give the grower exactly `theirs / scale` grams.
pub spec fn Assay.matches(self, shares: Shares, theirs: Int) -> Bool {
  (shares.exact_whole() > 0) == (shares.weight > 0)
    and shares.exact_part(@grower) * @scale * shares.weight.units == theirs * shares.exact_whole()
    and if shares.weight == 0 { theirs == 0 }
}

// What "fully mixed" means: a delivery is all its grower's, and a mixture has all that went into
// it. An assay that fits the graph also fits each earlier state of it, so one can follow a whole
// season.
pub spec fn Lineage.fits(self, assay: Assay) -> Bool {
  assay.scale > 0 and mixes_by_weight(@batches, assay.levels) and every at, batch in @batches {
    if batch is :delivered(name) {
      assay.level(at) == if name == assay.grower { assay.scale } else { 0 }
    }
  }
}

// Every grower has an assay that fits, so a claim about all that fit leaves nobody out.
pub spec fn Lineage.assay_of(self, grower: Text) -> Assay {
  claim @fits(result), result.grower == grower

  Assay { grower, scale: scale(@batches), levels: levels_of(@batches, grower) }
}

// Whether these levels of something, per gram of each batch, are kept by every mixing.
spec fn mixes_by_weight(batches: [Batch], levels: [Int]) -> Bool {
  every at, batch in batches {
    if batch is :mixed(first, second) and first.batch < at and second.batch < at {
      (levels.get(at) else 0) * (first.weight.units + second.weight.units)
        == content(first, levels) + content(second, levels)
    }
  }
}

spec fn content(portion: Portion, levels: [Int]) -> Int {
  portion.weight.units * (levels.get(portion.batch) else 0)
}

// Works out whose fruit these portions came from, taken together.
//
// It walks back from the newest batch. Each mixture passes its amount on to its two sources, in
// proportion to their weights, and each delivery credits its amount to its grower. Amounts are in
// grams times one common denominator, which makes every division exact, with no fractions to
// reduce.
pub fn Lineage.shares(self, portions: [Portion]) -> Shares {
  // A grower's share is the grams of theirs in the portions, over all of the grams.
  claim every assay: Assay {
    if @fits(assay) {
      assay.matches(result, portions.sum(portion => assay.theirs(portion)))
    }
  }

  claim result.weight == portions.sum(portion => portion.weight)
  claim (result.exact_whole() > 0) == (portions.size > 0)

  weights = weights_by_batch(portions, @size())
  denominator = @common_denominator(weights)
  var passed_on = List.filled(@size(), Nat.zero()), parts = Map<Text, Nat>()
  prove every assay: Assay { amounts_content(passed_on, assay.levels) == 0 } by {
    nothing_has_no_content(passed_on, assay.levels)
  }

  for at in reverse 0..@size() {
    invariant passed_on.size == @size(),
      every later in at..@size() { passed_on[later].value() == 0 }
    invariant are_positive(parts)
    invariant passed_on.sum(amount => amount.value()) + total_of(parts)
      == denominator.value() * weights[at..].sum(weight => weight.units)
    invariant every assay: Assay {
      if @fits(assay) {
        amounts_content(passed_on, assay.levels) + part_of(parts, assay.grower) * assay.scale
          == denominator.value() * weights_content(weights, assay.levels, at)
      }
    }

    @pass_back(at, denominator.mul(grams(weights[at])), edit passed_on, edit parts)
  }

  prove every assay: Assay { amounts_content(passed_on, assay.levels) == 0 } by {
    nothing_has_no_content(passed_on, assay.levels)
  }

  prove every assay: Assay {
    weights_content(weights, assay.levels, 0) == portions.sum(portion => assay.theirs(portion))
  } by {
    regrouping_keeps_content(portions, weights, assay.levels)
  }

  prove total_of(parts) == denominator.value() * portions.sum(portion => portion.weight.units)
  prove every assay: Assay {
    if @fits(assay) {
      part_of(parts, assay.grower) * assay.scale
        == denominator.value() * portions.sum(portion => assay.theirs(portion))
    }
  }

  Shares.new(portions.sum(portion => portion.weight), parts)
}

// Takes what's been passed to a batch, plus `own`, one step nearer to the growers.
fn Lineage.pass_back(
  self,
  at: Size,
  own: Nat,
  edit passed_on: List<Nat>,
  edit parts: Map<Text, Nat>,
) {
  require at < @size(), passed_on.size == @size()
  claim passed_on.size == @size(), passed_on[at].value() == 0
  claim if are_positive(old parts) { are_positive(parts) }
  claim every later in at + 1..@size() { passed_on[later] == (old passed_on)[later] }
  claim passed_on.sum(amount => amount.value()) + total_of(parts)
    == (old passed_on).sum(amount => amount.value()) + total_of(old parts) + own.value()
  claim every assay: Assay {
    if @fits(assay) {
      amounts_content(passed_on, assay.levels) + part_of(parts, assay.grower) * assay.scale
        == amounts_content(old passed_on, assay.levels)
          + part_of(old parts, assay.grower) * assay.scale
          + own.value() * assay.level(at)
    }
  }

  // The amount is taken out of the list, since keeping every one would use far too much memory.
  amount = replace(edit passed_on[at], Nat.zero()).add(own)
  if amount.is_zero() { return }

  match @batches[at] {
    :delivered(grower) => parts[grower] = amount.add(parts.get(grower) else Nat.zero())
    :mixed(first, second) => {
      per_gram = divide_exactly(amount, grams(first.weight + second.weight))
      prove every assay: Assay {
        if @fits(assay) {
          amount.value() * assay.level(at)
            == per_gram.value() * assay.theirs(first) + per_gram.value() * assay.theirs(second)
        }
      }

      pass_on(edit passed_on, first, per_gram)
      pass_on(edit passed_on, second, per_gram)
    }
  }
}

fn pass_on(edit amounts: List<Nat>, source: Portion, per_gram: Nat) {
  amounts[source.batch] = amounts[source.batch].add(per_gram.mul(grams(source.weight)))
}

fn weights_by_batch(portions: [Portion], batch_count: Size) -> List<Weight> {
  claim result.size == batch_count, every portion in portions { portion.batch < batch_count }
  claim result.sum(weight => weight.units) == portions.sum(portion => portion.weight.units)
  claim every at, weight in result { weight.units == grams_of_batch(portions, at) }

  var weights = List<Weight>.filled(batch_count, 0)
  for portion in portions { weights[portion.batch] += portion.weight }
  weights
}

// Returns the product of a factor for each mixture that went into the batches that have a weight
// here. No path back to a delivery passes a mixture twice, so none needs its factor twice.
//
// The factor is the number of equal pieces that the mixture has to be cut into, for each portion of
// it to be some whole pieces. That's 1 if it's only used whole, as when a hopper is topped up.
fn Lineage.common_denominator(self, weights: [Weight]) -> Nat {
  claim result.value() > 0

  // The grams in the largest piece that divides each portion of a batch, or 0 if none is used.
  var pieces = weights.map(weight => weight.units), product = Nat.from_u64(1)
  for at, batch in reverse @batches {
    if pieces[at] > 0 and batch is :mixed(first, second) {
      for source in [first, second] {
        pieces[source.batch] = pieces[source.batch].gcd(source.weight.units)
      }

      mixed = (first.weight + second.weight).units
      product = product.mul(Nat.from_u64(u64(mixed / mixed.gcd(pieces[at]))))
    }
  }

  product
}

fn grams(weight: Weight) -> Nat { Nat.from_u64(u64(weight.units)) }
