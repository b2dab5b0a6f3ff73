import big { Nat }

fn delivery(ticket: Str, grower: Str, weight: PositiveWeight, into: Str = "hopper") -> Delivery {
  Delivery { ticket, grower, weight, into }
}

// A step that draws from one vessel.
fn step(
  operation: Operation,
  drawn: PositiveWeight,
  from: Str,
  into: Str,
  oil: Weight,
  loss: Weight = 0,
) -> Step {
  Step { operation, draws: Map.of_pairs([(Text(from), drawn)]), into, oil, loss }
}

// The hopper is left with 500 kg of fruit, and T1 with 100 kg of oil. Ana has 60% and Ben 40%.
fn pressed() -> Mill {
  var mill = Mill.new()
  mill.deliver(delivery("D1", "Ana", 600))
  mill.deliver(delivery("D2", "Ben", 400))
  mill.apply(step(:press, 500, "hopper", "T1", 100, 400))
  mill
}

test "fruit is followed through each kind of step" {
  var mill = pressed()
  mill.apply(step(:rack, 60, "T1", "T2", 57, 3))
  draws = Map<Text, PositiveWeight>.of_pairs([("T1", 10), ("T2", 57)])
  mill.apply(Step { operation: :blend, draws, into: "T3", oil: 66.5, loss: 0.5 })
  mill.apply(step(:bottle, 50, "T3", "L1", 49.999, 0.001))

  expect ["hopper", "T1", "T2", "T3"].map(vessel => mill.held_in(vessel)) == [500, 30, 0, 16.5]
  expect mill.delivered == 1000 and mill.held() == 546.5 and mill.bottled() == 49.999
  expect LossKind.all.map(kind => mill.lost(kind)) == [400, 3, 0.501]
}

test "a tank can be drawn to its last gram, and no further" {
  var mill = pressed()
  expect mill.apply(step(:bottle, 100.001, "T1", "L1", 100.001)) fails :overdrawn(
    "T1",
    100,
    100.001,
  )
  mill.apply(step(:bottle, 100, "T1", "L1", 100))
  expect mill.apply(step(:bottle, 0.001, "T1", "L2", 0.001)) fails :overdrawn("T1", 0, 0.001)
}

test "a step that's out by a gram is refused" {
  var mill = pressed()
  loss: Weight = each(0.999, 1.001)
  expect mill.apply(step(:rack, 50, "T1", "T2", 49, loss)) fails :unbalanced(50, 49, loss)
}

test "a blend that overdraws its second tank leaves the first alone" {
  var mill = pressed()
  draws = Map<Text, PositiveWeight>.of_pairs([("T1", 10), ("T2", 1)])
  expect mill.apply(Step { operation: :blend, draws, into: "T3", oil: 11 }) fails :overdrawn(
    "T2",
    0,
    1,
  )
  expect mill == pressed()
}

test "fruit and oil are kept apart" {
  var mill = pressed()
  expect mill.deliver(delivery("D3", "Ana", 1, "T1")) fails :wrong_material("T1", :oil, :fruit)
  expect mill.apply(step(:press, 1, "T1", "T2", 1)) fails :wrong_material("T1", :oil, :fruit)
  expect mill.apply(step(:bottle, 1, "hopper", "L1", 1)) fails :wrong_material(
    "hopper",
    :fruit,
    :oil,
  )
  expect mill.apply(step(:rack, 1, "T1", "hopper", 1)) fails :wrong_material("hopper", :fruit, :oil)
}

test "a ticket or a lot's number is used once" {
  var mill = pressed()
  expect mill.deliver(delivery("D1", "Cleo", 1)) fails :ticket_taken("D1")
  mill.apply(step(:bottle, 1, "T1", "L1", 1))
  expect mill.apply(step(:bottle, 1, "T1", "L1", 1)) fails :lot_taken("L1")
}

test "a step may lose all that it draws, unless it's bottling" {
  var mill = pressed()
  expect mill.apply(step(:bottle, 5, "T1", "L1", 0, 5)) fails :empty_lot("L1")
  expect mill.apply(Step {
    operation: :blend,
    draws: Map(),
    into: "T2",
    oil: 0,
  }) fails :nothing_drawn

  mill.apply(step(:rack, 5, "T1", "T2", 0, 5))
  expect mill.held_in("T2") == 0 and mill.lost(:sediment) == 5
}

test "oil can be racked back into its own tank" {
  var mill = pressed()
  mill.apply(step(:rack, 100, "T1", "T1", 96, 4))
  expect mill.held_in("T1") == 96
}

test "weights that can't be added up are refused" {
  most = Kg.units(Int.max_value())
  var mill = Mill.new()
  mill.deliver(delivery("D1", "Ana", most))
  expect mill.deliver(delivery("D2", "Ana", 0.001)) fails :too_heavy
  expect mill.apply(step(:press, most, "hopper", "T1", most, most)) fails :unbalanced(..)
}

fn traced_lots(mill: Mill, ticket: Str) -> List<Text> {
  (mill.trace(ticket) else panic("it was delivered")).lots.map(lot => lot.name)
}

// Presses a new delivery by itself, and adds its 10 kg of oil to a tank.
fn add_oil(edit mill: Mill, ticket: Str, grower: Str, tank: Str) {
  mill.deliver(delivery(ticket, grower, 50, "bin"))
  mill.apply(step(:press, 50, "bin", tank, 10, 40))
}

test "a trace leaves out what was drawn before the delivery reached the tank" {
  var mill = pressed()
  mill.apply(step(:bottle, 10, "T1", "before it came", 10))
  add_oil(edit mill, "D3", "Cleo", "T2")
  mill.apply(step(:rack, 10, "T1", "T3", 10))
  mill.apply(step(:blend, 1, "T2", "T1", 1))
  mill.apply(step(:bottle, 10, "T1", "after", 10))
  mill.apply(step(:bottle, 10, "T3", "racked off in time", 10))

  expect traced_lots(mill, "D3") == ["after"]
  expect traced_lots(mill, "D1") == ["before it came", "after", "racked off in time"]
  expect mill.trace("D4") is none
}

test "an emptied tank starts clean, but a gram that's left carries on" {
  var mill = pressed()
  left: Weight = each(0, 0.001)
  mill.apply(step(:rack, 100 - left, "T1", "T1", 0, 100 - left))
  add_oil(edit mill, "D3", "Cleo", "T1")
  mill.apply(step(:bottle, 10, "T1", "L1", 10))
  expect traced_lots(mill, "D1").has("L1") == (left > 0)
}

// Leaves a gram in T1 and tops it up with Cleo's oil, each round, and then bottles lot L1.
fn diluted(rounds: Int) -> Mill {
  var mill = pressed()
  for round in 0..rounds {
    drawn = mill.held_in("T1") - 0.001
    mill.apply(step(:rack, drawn, "T1", "T2", drawn))
    add_oil(edit mill, "C{round}", "Cleo", "T1")
  }

  mill.apply(step(:bottle, 1, "T1", "L1", 1))
  mill
}

test "a trace finds a delivery that's diluted beyond what a float can hold" {
  expect traced_lots(diluted(100), "D1") == ["L1"]
}

fn fractions(shares: Shares?) -> List<Text> {
  found = shares else return []
  found.growers().map(grower => "{grower} {found.fraction(grower)}")
}

test "shares don't change when oil is split, or loses its sediment" {
  var mill = pressed()
  mill.apply(step(:rack, 33.333, "T1", "T2", 31.007, 2.326))
  mill.apply(step(:bottle, 0.001, "T2", "L1", 0.001))
  expect fractions(mill.shares_of_lot("L1")) == ["Ana 3/5", "Ben 2/5"]
  expect fractions(mill.shares_of_vessel("T1")) == ["Ana 3/5", "Ben 2/5"]
  expect mill.shares_of_lot("L2") is none and mill.shares_of_vessel("T3") is none
}

test "oil that's already in the next tank bears none of a racking's sediment" {
  var mill = pressed()
  add_oil(edit mill, "D3", "Cleo", "T2")
  mill.apply(step(:rack, 25, "T1", "T2", 20, 5))
  expect fractions(mill.shares_of_vessel("T2")) == ["Ana 2/5", "Ben 4/15", "Cleo 1/3"]
}

test "a share stays exact through a hundred dilutions" {
  shares = diluted(100).shares_of_lot("L1") else panic("it was bottled")

  // Each round leaves one gram in 10,001 of what was there before.
  expect "{shares.fraction("Ana")}" == "3/{Nat.from_u64(10_001).pow(100).mul(Nat.from_u64(5))}"
}

test "growers bear a loss in proportion to their shares when it happened" {
  var mill = pressed()
  mill.apply(step(:rack, 100, "T1", "T1", 90, 10))  // Ana loses 6 kg, and Ben 4.
  add_oil(edit mill, "D3", "Cleo", "T1")
  mill.apply(step(:rack, 50, "T1", "T2", 45, 5))  // Ana loses 2.7 kg, Ben 1.8 and Cleo 0.5.

  sediment = mill.shares_lost(:sediment).rounded_weights()
  expect ["Ana", "Ben", "Cleo"].map(grower => sediment[grower]) == [8.7, 5.8, 0.5]
  expect mill.shares_lost(:spillage).growers().is_empty()
}
