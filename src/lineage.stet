// The provenance graph. Each node is a batch: fruit or oil that's the same all the way through.
//
// A batch is either a delivery or a mixture of portions of two earlier batches. Drawing, pressing
// and losing a part don't change what something is made of, so only mixing adds a node. Nodes never
// change, so what's in a lot can't be affected by anything that happens after it's bottled.
import ./weight { PositiveWeight }

// Batches are numbered from 0, in the order that they were made.
pub data Portion { batch: Size, weight: PositiveWeight }

type Batch = delivered(grower: Text) | mixed(Portion, Portion)

pub type Lineage { batches: List<Batch> = [] }
  claim every at, batch in @batches {
    if batch is :mixed(first, second) { first.batch < at and second.batch < at }
  }

pub fn Lineage.new() -> Lineage { Lineage {} }

pub fn Lineage.size(self) -> Size { @batches.size }

pub fn Lineage.add_delivery(edit self, grower: Str, weight: PositiveWeight) -> Portion {
  @batches.push(:delivered(grower))
  Portion { batch: @batches.size - 1, weight }
}

// Returns what a vessel holds once `added` is poured in with what it held, if anything.
pub fn Lineage.mix(edit self, held: Portion?, added: Portion) -> Portion {
  require added.batch < @size(), if held is some(portion) { portion.batch < @size() }

  first = held else return added
  @batches.push(:mixed(first, added))
  Portion { batch: @batches.size - 1, weight: first.weight + added.weight }
}

// Says of each batch whether any of `source` is in it. No amount is worked out, so there's nothing
// that dilution could round away.
pub fn Lineage.reached_by(self, source: Size) -> List<Bool> {
  var reached = List<Bool>()
  for at, batch in @batches {
    inherits = batch is :mixed(first, second) and (reached[first.batch] or reached[second.batch])
    reached.push(at == source or inherits)
  }

  reached
}
