#!/bin/sh
# Uses the library as the mill's software would: from another project, which adds it as a package.
set -eu

project=$(cd "$(dirname "$0")/.." && pwd)
scratch=$(mktemp -d)
trap 'rm -rf "$scratch"' EXIT
cd "$scratch"

stet new . tool empty
stet add "$project" mill/oil

# README.md's example prints what its comments say.
sed -n '/^```stet$/,/^```$/p' "$project/README.md" | grep -v '^```' > src/main.stet
stet run > printed
sed -n 's|.*Console.print.*  // ||p' src/main.stet | diff - printed

# A caller can ask every question, and name the type of every answer and failure.
cat > src/main.stet <<'END'
import mill/oil

fn grower_count(shares: oil.Shares?) -> Int { shares?.growers().size else 0 }

fn main() {
  var books: oil.Mill = oil.replay("deliver 9 from Ana into bin ticket D1")
  drawn: oil.PositiveWeight = 8
  loss: oil.Weight = 6
  operation = oil.Operation.press
  draws = Map<Text, oil.PositiveWeight>.of_pairs([("bin", drawn)])
  books.apply(oil.Step { operation, draws, into: "T1", oil: 2, loss })

  pulp = oil.LossKind.pulp
  totals: List<oil.Kg> = [books.delivered, books.held(), books.bottled(), books.lost(pulp)]
  Console.print("{totals} {books.held_in("T1")}")

  places = [books.shares_delivered(), books.shares_held(), books.shares_bottled()]
  Console.print("{places.map(shares => grower_count(shares))}")
  (vessel, lot) = (books.shares_of_vessel("T1"), books.shares_of_lot("L1"))
  Console.print("{grower_count(vessel)} {grower_count(lot)}")

  fraction: oil.Fraction = books.shares_lost(pulp).fraction("Ana")
  percent: oil.Percent = books.shares_lost(pulp).rounded_percents()["Ana"]
  Console.print("{fraction} {percent}")

  found: oil.Trace = books.trace("D1") else panic("it was delivered")
  first: oil.Holding = found.vessels[0]
  Console.print("{first.name} {first.weight}")

  books.deliver(oil.Delivery { ticket: "D2", grower: "Ben", weight: 1, into: "T1" }) catch e {
    if e == oil.Refusal.wrong_material("T1", oil.Material.oil, :fruit) { Console.print(e.text()) }
  }

  _ = oil.replay("deliver 0 from Ana into bin ticket D1") catch e {
    expected = oil.BadLine { number: 1, mistake: oil.Mistake.zero_weight }
    if e == expected { Console.print("line 1") }
  }
}
END
stet run > printed
diff - printed <<'END'
[9.000, 3.000, 0.000, 6.000] 2.000
[1, 1, 0]
1 0
1/1 100.00
T1 2.000
T1 holds oil, not fruit
line 1
END
