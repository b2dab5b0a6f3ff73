import ./weight { Kg }

// Small weights often have factors in common, which is where a denominator could come out short.
type FewGrams = Int where 1 <= it <= 12
data Pick { batch: u8, grams: FewGrams }

fn Lineage.portion(self, pick: Pick) -> Portion {
  Portion { batch: Int(pick.batch) % @size(), weight: Kg.units(pick.grams) }
}

test "no division leaves a remainder, in any graph" (
  mixings: List<(Pick, Pick)>,
  asked: List<Pick>,
) {
  var graph = Lineage.new()
  for grower in ["Ana", "Ben", "Cleo"] { _ = graph.add_delivery(grower, 1) }
  for (held, added) in mixings {
    mixture = graph.mix(graph.portion(held), graph.portion(added))
    expect graph.shares([mixture]).weight == mixture.weight
  }

  portions = asked.map(pick => graph.portion(pick))
  expect graph.shares(portions).weight == portions.sum(portion => portion.weight)
}
