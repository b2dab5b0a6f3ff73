import ./mill { Delivery, Mill, Operation, Step }
import ./weight { PositiveWeight }

type Part = u64 where it > 0

fn shares_of(weight: Weight, parts: [(Str, Part)]) -> Shares {
  Shares.new(weight, Map.of(parts, ((grower, part)) => (Text(grower), Nat.from_u64(part))))
}

test "a fraction is in its lowest terms" {
  shares = shares_of(1, [("Ben", 20), ("Ana", 40)])
  expect shares.growers() == ["Ana", "Ben"]
  expect ["Ana", "Ben", "Cleo"].map(grower => "{shares.fraction(grower)}") == ["2/3", "1/3", "0/1"]
}

test "a very long fraction is printed in full" {
  nines = "9".repeat(30_000)
  most = Nat.parse_decimal(nines, 30_000) else panic("it's all digits")
  parts = Map<Text, Nat>.of_pairs([("Ana", most), ("Ben", Nat.from_u64(1))])
  expect "{Shares.new(1, parts).fraction("Ana")}" == "{nines}/1{"0".repeat(30_000)}"
}

test "the spare gram goes to the largest remainder" {
  weights = shares_of(0.1, [("Ana", 1), ("Ben", 2)]).rounded_weights()
  expect weights["Ana"] == 0.033 and weights["Ben"] == 0.067
}

test "a tie goes to the first name" {
  percents = shares_of(1, [("Cleo", 1), ("Ana", 1), ("Ben", 1)]).rounded_percents()
  expect ["Ana", "Ben", "Cleo"].map(grower => percents[grower]) == [33.34, 33.33, 33.33]
}

test "nothing is shared among nobody" {
  expect shares_of(0, []).rounded_weights().is_empty()
  expect shares_of(0, []).rounded_percents().is_empty()
}

test "rounded weights add up, and each is less than a gram out" (
  weight: Weight,
  first: u32,
  others: List<u32>,
) {
  parts = ([first] + others).map(part => u64(part) + 1)
  var named = Map<Text, Nat>()
  for at, part in parts { named["{at}"] = Nat.from_u64(part) }
  weights = Shares.new(weight, named).rounded_weights()

  expect weights.values().sum() == weight
  whole = i128(parts.sum())
  for at, part in parts {
    expect -whole < whole * weights["{at}"].units - i128(part) * weight.units < whole
  }
}

// Moves this much from one vessel, and loses none of it.
fn move(edit books: Mill, operation: Operation, weight: PositiveWeight, from: Str, into: Str) {
  books.apply(Step { operation, draws: Map.of_pairs([(Text(from), weight)]), into, oil: weight })
}

// Each grower's part is about as long as the whole, so the whole's length decides the memory.
test "a thousand growers in one hopper don't need long numbers" {
  var books = Mill.new()
  for n in 0..1000 {
    books.deliver(Delivery { ticket: "{n}", grower: "{n}", weight: 1000, into: "hopper" })
  }

  move(edit books, :press, 7, "hopper", "T1")
  shares = books.shares_of_vessel("T1") else panic("it was just filled")
  expect shares.whole.bit_length() <= 64
}

type Vessel = Int where 0 <= it <= 3
type Load = Int where 1 <= it <= 1_000_000_000
type Pouring = deliver(grower: u8, Load, bin: Vessel) | empty(Operation, List<Vessel>, into: Vessel)

// While vessels are only poured out whole, with no loss, every grower has a whole number of grams
// in each place. So a place's own weight will do as the whole, however many pourings there were.
test "pouring whole vessels together never makes the numbers longer" (pourings: List<Pouring>) {
  var books = Mill.new()
  for at, pouring in pourings {
    match pouring {
      :deliver(grower, grams, bin) => books.deliver(Delivery {
        ticket: "{at}",
        grower: "{grower}",
        weight: Kg.units(grams),
        into: "fruit {bin}",
      })
      :empty(operation, vessels, into) => {
        var draws = Map<Text, PositiveWeight>()
        for name in vessels.map(vessel => "{operation.input.name} {vessel}") {
          if PositiveWeight.of(books.held_in(name)) is some(weight) { draws[name] = weight }
        }

        if draws.is_empty() { continue }
        place = if operation == :bottle { "lot {at}" } else { "oil {into}" }
        books.apply(Step { operation, draws, into: place, oil: draws.values().sum() })
      }
    }
  }

  for shares in [books.shares_delivered(), books.shares_held(), books.shares_bottled()] {
    expect shares.whole.compare(Nat.from_u64(u64(shares.weight.units))) <= 0
  }
}
