# Notes

## Open questions about the spec
- **Does an emptied tank pass contamination on?** Taken as no. A trace follows recorded mass, so a
  tank that's drawn down to exactly nothing starts clean, and one with a gram left doesn't. The film
  on a tank's wall or in the press isn't followed.
- **Does one grower's fruit yield more oil than another's?** Nothing that's weighed could tell, so
  fruit that's pressed together shares its oil and pulp by weight. To credit a grower with their own
  yield, press their fruit by itself.
- **Is a loss stated, or worked out?** Stated. Each step gives what was drawn, the oil and the loss,
  so that a slip in any one of them is refused and not booked as a loss.
- **Should vessels be declared?** Taken as no, so a misspelled name makes a new vessel. If oil that
  went into `T1` is booked into `t1`, a trace lists `t1`, and misses the lots that are then bottled
  from `T1`. Declaring them would refuse that line, but every event file would have to list them.
- **Should an unquoted name keep its apostrophes and backslashes?** Taken as no, as in a shell, so
  `Ca'D'Oro` is booked as `CaDOro`, and `T1\2` as `T12`. Keeping them would change the meaning of
  files that use a shell's quoting.
- **What language is the mill's software in?** Taken as Stet. Software in another one can write an
  event file and run the command. To call the library directly, it would need exports.

## Rules that must always hold
1. No mass appears or vanishes. What went into a step equals what came out plus its recorded loss,
   and all that was delivered is in a vessel, in a lot or recorded as lost.
2. Nobody draws more from a tank than it holds.
3. An event that's refused leaves the books as they were.
4. My share is exact, however often the oil was split or mixed, and I bear each loss in proportion
   to my share of what was drawn.
5. A trace names every lot that has any of the suspect delivery in it, however little.
6. A trace names no other lot, and so never one that was bottled before the delivery arrived.
7. Rounding is only for display, and the rounded shares of a lot still add up to the lot.

## Other rules that a user would notice
- Names are compared exactly as they're written, so `ana` and `Ana` are two growers. A lot's number
  is a name too, such as `2027-01`. Tickets, vessels and lots each have their own names.
- A ticket or a lot's number is used once. A second bottling run needs a new number.
- A vessel holds fruit or oil, and not both. Once it's empty, a later event may fill it with either.
- A step may lose all that it draws, which is how a tank is written off, but a lot can't be empty.
- A step may put its oil back in a tank that it drew from. It may name each source only once.
- A step's loss falls on what it drew, and not on oil that's already in the vessel that it fills.
- A weight that's finer than a gram is refused, and never rounded. So is a delivery that would take
  the mill's total past 2^63 - 1 grams.
- An event file's lines end with LF or CR LF. Any other line break inside a line, such as a lone CR
  or U+2028, is refused.
