# Oil lot provenance

A library that keeps an olive mill's books. It follows each grower's exact share from delivery to
bottle, accounts for losses, and traces a suspect delivery to every lot that it reached. The command
`oil` replays a file of events and answers those questions. Build it with `stet release`.

## The command

    $ out/oil shares examples/harvest.txt 2027-02
    Ana Ruiz   60.805 kg   40.74%
    Benito     30.403 kg   20.37%
    Carmen     58.042 kg   38.89%
    total     149.250 kg  100.00%

    $ out/oil shares examples/harvest.txt 2027-02 --exact
    Ana Ruiz  11/27
    Benito    11/54
    Carmen    7/18

    $ out/oil trace examples/harvest.txt D3
    lot 2027-02  149.250 kg
    vessel T1       50.000 kg
    vessel T3       29.500 kg
    vessel hopper  200.000 kg

    $ out/oil accounts examples/harvest.txt
    kg        delivered  in vessels  bottled      pulp  sediment  spillage
    Ana Ruiz   1000.000      12.019  160.805   820.000     6.667     0.509
    Benito      500.000       6.009   80.403   410.000     3.333     0.255
    Carmen      800.000     261.472   58.042   480.000     0.000     0.486
    total      2300.000     279.500  299.250  1710.000    10.000     1.250

A trace gives the whole weight of each lot or vessel that has any of the delivery. `check FILE`
prints just the mill's totals. The exit code is 1 for a bad event or an unknown lot or ticket, 2 for
a bad command line or an unreadable file, and 3 if output was lost.

Only the display is rounded: to the gram and to 0.01%, by largest remainder, with a tie going to the
first name. So each column adds up to its total, though a row of `accounts` may be a few grams out.
A share that rounds to nothing is shown as `<0.001`.

A name that could pass for another is shown in quotes, with any hidden character spelled out, as in
`'Ana '` or `$'L1\u200e'`. So is a grower called `total` or `kg`. Letters that look alike, such as a
Latin and a Greek A, aren't marked.

## The event file

It's UTF-8, with one event on each line, in the order that they happened:

    deliver 1000 from "Ana Ruiz" into hopper ticket D1
    press 900 from hopper into T1 oil 180 pulp 720
    rack 100 from T1 into T2 oil 96 sediment 4
    blend 50 from T1 and 90 from T2 into T3 oil 139.5 spillage 0.5
    bottle 100 from T3 into 2027-01 oil 99.25 spillage 0.75  # into a new lot

Weights are in kg, to the gram. Any step may draw from several vessels, and may leave out a loss of
0. What it draws has to equal its oil plus its loss. A vessel (a fruit hopper or an oil tank) needs
no declaring. Words are read as in a shell, so put double quotes around a name that has a space, an
apostrophe or a backslash, or starts with `#`. Without them, a backslash or a pair of apostrophes is
dropped. The first bad line stops the replay, and nothing is answered.

## The library

Add it to your project with `stet add DIR mill/oil`, where DIR is this folder. oil.stet lists what
it offers. Start from `Mill.new`, or from `replay` if you have an event file. Neither does any input
or output.

```stet
import mill/oil { Delivery, Mill, Step }

fn main() {
  var books = Mill.new()
  books.deliver(Delivery { ticket: "D1", grower: "Ana", weight: 200, into: "hopper" })
  books.deliver(Delivery { ticket: "D2", grower: "Ben", weight: 100, into: "hopper" })

  // An event that's refused fails with a `oil.Refusal`, and changes nothing.
  books.apply(Step {
    operation: :press,
    draws: Map.of_pairs([("hopper", 300)]),
    into: "T1",
    oil: 60,
    loss: 240,
  })

  books.apply(Step { operation: :bottle, draws: Map.of_pairs([("T1", 25)]), into: "L1", oil: 25 })

  lot = books.shares_of_lot("L1") else panic("it was just bottled")
  Console.print("{lot.fraction("Ana")}, or {lot.rounded_weights()["Ana"]} kg")  // 2/3, or 16.667 kg

  suspect = books.trace("D2") else panic("it was delivered")
  for found in suspect.lots { Console.print("recall {found.name}") }  // recall L1
}
```

Recording and tracing take hundredths of a second for 50,000 events. Exact shares cost the square of
the number of mixtures behind them that were divided, by a partial draw or a loss. With 200 growers
and no vessel ever emptied, `shares` takes 0.2 s for 10,000 events and 5 s for 50,000. `accounts`
takes three or four times as long, and `--exact` over ten times. Memory grows with growers times
those mixtures: with 2,000 growers and 10,000 such events, `accounts` takes 140 MB.

## What's proved, and what's tested

Proved of the library, for every call that returns:
- **Mass.** All that was delivered is in a vessel, in a lot or recorded as lost.
- **Refusals.** A step is accepted exactly when it balances, draws only what's there, keeps fruit
  and oil apart and, if it's bottling, fills a new lot. Vessels, lots and losses then change by just
  what it says. Fruit stays fruit until it's pressed, and oil stays oil. A refused event changes
  nothing, and is given a true reason.
- **Shares.** A delivery is credited in full to its grower's name, exactly as it's written. A draw
  takes each grower's part of its vessel in proportion, and a step's oil and its loss each get their
  part of all that was drawn. The shares of a lot, of a vessel, and of all that's delivered, held,
  bottled or lost are exactly what those rules give.
- **Accounts.** What each grower delivered is exactly their parts of what's held, bottled and lost.
- **Traces.** A trace names exactly the lots and vessels that a delivery reached, once each and with
  their whole weights. Oil carries every delivery from the vessels that it was drawn from, and only
  emptying a vessel clears it. No lot that was bottled earlier is ever named.
- **Rounding.** Just the growers who have a share are listed. Each is less than a gram, or 0.01%,
  from their exact share, and together they add up to the whole weight, and to 100%.

Recording an event and tracing a delivery are also proved never to panic, short of running out of
memory.

Proved of `replay` and the command, for every call that returns:
- Every line of the file is replayed once, in order, into books that start empty and that nothing
  else changes. No bad line is passed over. An event has just the names and weights that its words
  give. The proof starts after `shlex` splits it.
- Each table has a row for every lot, vessel or grower in the library's answer, with its figures.
  `<0.001` or `<0.01%` stands just where that figure was rounded to nothing. The proof stops at the
  cells that `unicode.format_table` is given, and doesn't cover how a name or a fraction is spelled.
- Once the command line is accepted, the whole report is written, or else the exit code isn't 0.

Checked on every call: no division in working out a share leaves a remainder. One that did would
panic, and not give a wrong share.

Only tested:
- That working out shares, reading the file and printing don't panic.
- That a well-formed line is accepted, and how a line is split into words, with its quotes and
  comments. That includes that a comment never hides a later event.
- That a name is shown as itself, or quoted so that it can't pass for another.
- That a trace says "no lot has any of it" just when it lists none, and the same for vessels.
- Which growers get the spare grams in rounding, and that fractions are in their lowest terms.
- What each operation draws and what its loss is called, which the claims take from `Operation`.
- The command line, the layout of tables, the wording of messages and the other exit codes.

src/model.tests is a plain model that keeps exact fractions and has no graph. The library's answers,
and all that the command prints, are compared with it on generated seasons. The scripts in test/ run
the built command on 10,000 events in which no vessel is emptied, and on 100,000 lots from 6,000
growers. test/caller.sh adds the library to a new project, and runs the example above.
