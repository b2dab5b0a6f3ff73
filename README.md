# Oil lot provenance

A library that keeps an olive mill's books. It follows each grower's exact share from delivery to
bottle, accounts for losses, and traces a suspect delivery to every lot that it reached. The command
`oil` replays a file of events and answers those questions. Build it with `stet release -o out/oil`.

## The command

    $ out/oil shares examples/harvest.txt 2027-02
    Ana Ruiz   60.805 kg   40.74%
    Benito     30.403 kg   20.37%
    Carmen     58.042 kg   38.89%
    total     149.250 kg  100.00%

    $ out/oil shares examples/harvest.txt 2027-02 --exact
    Ana Ruiz  11/27
    Benito    11/54
    Carmen    7/18

    $ out/oil trace examples/harvest.txt D3
    lot 2027-02  149.250 kg
    vessel T1       50.000 kg
    vessel T3       29.500 kg
    vessel hopper  200.000 kg

    $ out/oil accounts examples/harvest.txt
    kg        delivered  in vessels  bottled      pulp  sediment  spillage
    Ana Ruiz   1000.000      12.019  160.805   820.000     6.667     0.509
    Benito      500.000       6.009   80.403   410.000     3.333     0.255
    Carmen      800.000     261.472   58.042   480.000     0.000     0.486
    total      2300.000     279.500  299.250  1710.000    10.000     1.250

A trace gives the whole weight of each lot or vessel that has any of the delivery. `check FILE`
prints just the mill's totals. The exit code is 1 for a bad event or an unknown lot or ticket, 2 for
a bad command line or an unreadable file, and 3 if output was lost.

Only the display is rounded: to the gram and to 0.01%, by largest remainder, with a tie going to the
first name. So each column adds up to its total, though a row of `accounts` may be a few grams out.
A share that rounds to nothing is shown as `<0.001`.

## The event file

It's UTF-8, with one event on each line, in the order that they happened:

    deliver 1000 from "Ana Ruiz" into hopper ticket D1
    press 900 from hopper into T1 oil 180 pulp 720
    rack 100 from T1 into T2 oil 96 sediment 4
    blend 50 from T1 and 90 from T2 into T3 oil 139.5 spillage 0.5
    bottle 100 from T3 into 2027-01 oil 99.25 spillage 0.75  # into a new lot

Weights are in kg, to the gram. Any step may draw from several vessels, and may leave out a loss of
0. What it draws has to equal its oil plus its loss. A vessel (a fruit hopper or an oil tank) needs
no declaring. Quote a name that has a space or an apostrophe, as in a shell. The first bad line
stops the replay, and nothing is answered.

## The library

Start from src/mill.stet, or from `replay` in src/events.stet if you have an event file. Neither
does any input or output. In a file beside them:

```stet
import ./mill { Delivery, Mill, Step }

fn main() {
  var books = Mill.new()
  books.deliver(Delivery { ticket: "D1", grower: "Ana", weight: 200, into: "hopper" })
  books.deliver(Delivery { ticket: "D2", grower: "Ben", weight: 100, into: "hopper" })

  // An event that's refused fails with a `mill.Refusal`, and changes nothing.
  books.apply(Step {
    operation: :press,
    draws: Map.of_pairs([("hopper", 300)]),
    into: "T1",
    oil: 60,
    loss: 240,
  })

  books.apply(Step { operation: :bottle, draws: Map.of_pairs([("T1", 25)]), into: "L1", oil: 25 })

  lot = books.shares_of_lot("L1") else panic("it was just bottled")
  Console.print("{lot.fraction("Ana")}, or {lot.rounded_weights()["Ana"]} kg")  // 2/3, or 16.667 kg

  suspect = books.trace("D2") else panic("it was delivered")
  for found in suspect.lots { Console.print("recall {found.name}") }  // recall L1
}
```

Recording and tracing take hundredths of a second for 50,000 events. Exact shares cost the square of
the number of mixings behind them. At worst, with 200 growers and no vessel ever emptied, `shares`
takes 0.4 s for 10,000 events and 10 s for 50,000. `accounts` takes about four times as long, and
`--exact` over ten times.

## What's proved, and what's tested

Proved, for every call that returns:
- All that was delivered is in a vessel, in a lot or recorded as lost.
- A step is accepted exactly when it balances, draws only what's there, keeps fruit and oil apart
  and, if it's bottling, fills a new lot. Vessels and losses then change by just what it says.
- A refused event changes nothing.
- A trace names exactly the lots and vessels that a delivery reached, where oil carries every
  delivery from the vessels that it was drawn from, and only emptying a vessel clears it. No lot
  that was bottled earlier is ever named.
- Given the graph of what was mixed, each grower's share is exactly what full mixing by weight gives.
- Rounded shares add up to the whole weight, and to 100%.

Checked on every call: no division in working out a share leaves a remainder. One that did would
panic, and not give a wrong share.

Only tested:
- That events put the right weights and growers in that graph, and that each question asks about the
  right part of it, and so that growers bear losses in proportion. src/model.tests compares shares,
  losses and traces with a plain model that keeps exact fractions.
- That a rounded share is less than a gram out, and that fractions are in their lowest terms.
- That nothing panics, reading the event file, and all that the command prints.
